time,service,instance,release,memory_used,memory_reserved,cpu_used,cpu_reserved,oom_killed
2026-02-04T12:00:00Z,api,api-0,v12,568Mi,2Gi,260m,2,
2026-02-04T12:00:00Z,api,api-1,v12,583Mi,2Gi,270m,2,
2026-02-04T12:00:00Z,billing,billing-0,v3,549Mi,4Gi,113m,1,
2026-02-04T12:00:00Z,search,search-0,v8,901Mi,3Gi,719m,1,
2026-02-05T12:00:00Z,api,api-0,v12,582Mi,768Mi,269m,2,
2026-02-05T12:00:00Z,api,api-1,v12,565Mi,768Mi,389m,2,
2026-02-05T12:00:00Z,billing,billing-0,v3,529Mi,4Gi,104m,1,
2026-02-05T12:00:00Z,search,search-0,v8,926Mi,1280Mi,750m,1,
2026-02-06T12:00:00Z,api,api-0,v12,579Mi,768Mi,349m,2,
2026-02-06T12:00:00Z,api,api-1,v12,574Mi,768Mi,374m,2,
2026-02-06T12:00:00Z,billing,billing-0,v3,525Mi,4Gi,86m,1,
2026-02-06T12:00:00Z,search,search-0,v8,909Mi,1280Mi,707m,1,
2026-02-07T12:00:00Z,api,api-0,v12,599Mi,768Mi,343m,2,
2026-02-07T12:00:00Z,api,api-1,v12,592Mi,768Mi,361m,2,
2026-02-07T12:00:00Z,billing,billing-0,v3,526Mi,4Gi,108m,1,
2026-02-07T12:00:00Z,search,search-0,v8,908Mi,1280Mi,740m,1,
2026-02-08T12:00:00Z,api,api-0,v12,572Mi,768Mi,327m,2,
2026-02-08T12:00:00Z,api,api-1,v12,590Mi,768Mi,358m,2,
2026-02-08T12:00:00Z,billing,billing-0,v3,507Mi,4Gi,115m,1,
2026-02-08T12:00:00Z,search,search-0,v8,921Mi,1280Mi,723m,1,true
2026-02-09T12:00:00Z,api,api-0,v12,570Mi,768Mi,295m,2,
2026-02-09T12:00:00Z,api,api-1,v12,569Mi,768Mi,333m,2,
2026-02-09T12:00:00Z,billing,billing-0,v3,531Mi,4Gi,101m,1,
2026-02-09T12:00:00Z,search,search-0,v8,933Mi,1280Mi,734m,1,
