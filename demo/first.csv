time,service,instance,release,memory_used,memory_reserved,cpu_used,cpu_reserved,oom_killed
2026-01-01T12:00:00Z,api,api-0,v12,575Mi,2Gi,327m,2,
2026-01-01T12:00:00Z,api,api-1,v12,566Mi,2Gi,351m,2,
2026-01-01T12:00:00Z,billing,billing-0,v3,530Mi,4Gi,89m,1,
2026-01-01T12:00:00Z,search,search-0,v8,911Mi,3Gi,704m,1,
2026-01-02T12:00:00Z,api,api-0,v12,561Mi,2Gi,352m,2,
2026-01-02T12:00:00Z,api,api-1,v12,595Mi,2Gi,324m,2,
2026-01-02T12:00:00Z,billing,billing-0,v3,548Mi,4Gi,83m,1,
2026-01-02T12:00:00Z,search,search-0,v8,928Mi,3Gi,733m,1,
2026-01-03T12:00:00Z,api,api-0,v12,594Mi,2Gi,342m,2,
2026-01-03T12:00:00Z,api,api-1,v12,577Mi,2Gi,294m,2,
2026-01-03T12:00:00Z,billing,billing-0,v3,506Mi,4Gi,96m,1,
2026-01-03T12:00:00Z,search,search-0,v8,927Mi,3Gi,760m,1,
2026-01-04T12:00:00Z,api,api-0,v12,561Mi,2Gi,316m,2,
2026-01-04T12:00:00Z,api,api-1,v12,577Mi,2Gi,299m,2,
2026-01-04T12:00:00Z,billing,billing-0,v3,510Mi,4Gi,99m,1,
2026-01-04T12:00:00Z,search,search-0,v8,937Mi,3Gi,740m,1,
2026-01-05T12:00:00Z,api,api-0,v12,583Mi,2Gi,272m,2,
2026-01-05T12:00:00Z,api,api-1,v12,598Mi,2Gi,336m,2,
2026-01-05T12:00:00Z,billing,billing-0,v3,542Mi,4Gi,104m,1,
2026-01-05T12:00:00Z,search,search-0,v8,964Mi,3Gi,715m,1,
2026-01-06T12:00:00Z,api,api-0,v12,571Mi,2Gi,313m,2,
2026-01-06T12:00:00Z,api,api-1,v12,590Mi,2Gi,321m,2,
2026-01-06T12:00:00Z,billing,billing-0,v3,505Mi,4Gi,115m,1,
2026-01-06T12:00:00Z,search,search-0,v8,938Mi,3Gi,700m,1,
2026-01-07T12:00:00Z,api,api-0,v12,578Mi,2Gi,396m,2,
2026-01-07T12:00:00Z,api,api-1,v12,579Mi,2Gi,380m,2,
2026-01-07T12:00:00Z,billing,billing-0,v3,512Mi,4Gi,106m,1,
2026-01-07T12:00:00Z,search,search-0,v8,954Mi,3Gi,738m,1,
2026-01-08T12:00:00Z,api,api-0,v12,578Mi,2Gi,360m,2,
2026-01-08T12:00:00Z,api,api-1,v12,588Mi,2Gi,291m,2,
2026-01-08T12:00:00Z,billing,billing-0,v3,514Mi,4Gi,99m,1,
2026-01-08T12:00:00Z,search,search-0,v8,933Mi,3Gi,752m,1,
2026-01-09T12:00:00Z,api,api-0,v12,562Mi,2Gi,270m,2,
2026-01-09T12:00:00Z,api,api-1,v12,562Mi,2Gi,368m,2,
2026-01-09T12:00:00Z,billing,billing-0,v3,540Mi,4Gi,97m,1,
2026-01-09T12:00:00Z,search,search-0,v8,966Mi,3Gi,734m,1,
2026-01-10T12:00:00Z,api,api-0,v12,590Mi,2Gi,337m,2,
2026-01-10T12:00:00Z,api,api-1,v12,569Mi,2Gi,300m,2,
2026-01-10T12:00:00Z,billing,billing-0,v3,504Mi,4Gi,106m,1,
2026-01-10T12:00:00Z,search,search-0,v8,925Mi,3Gi,740m,1,
2026-01-11T12:00:00Z,api,api-0,v12,600Mi,2Gi,362m,2,
2026-01-11T12:00:00Z,api,api-1,v12,577Mi,2Gi,297m,2,
2026-01-11T12:00:00Z,billing,billing-0,v3,522Mi,4Gi,107m,1,
2026-01-11T12:00:00Z,search,search-0,v8,995Mi,3Gi,737m,1,
2026-01-12T12:00:00Z,api,api-0,v12,580Mi,2Gi,392m,2,
2026-01-12T12:00:00Z,api,api-1,v12,572Mi,2Gi,332m,2,
2026-01-12T12:00:00Z,billing,billing-0,v3,506Mi,4Gi,83m,1,
2026-01-12T12:00:00Z,search,search-0,v8,990Mi,3Gi,714m,1,
2026-01-13T12:00:00Z,api,api-0,v12,577Mi,2Gi,399m,2,
2026-01-13T12:00:00Z,api,api-1,v12,599Mi,2Gi,310m,2,
2026-01-13T12:00:00Z,billing,billing-0,v3,507Mi,4Gi,101m,1,
2026-01-13T12:00:00Z,search,search-0,v8,922Mi,3Gi,718m,1,
2026-01-14T12:00:00Z,api,api-0,v12,589Mi,2Gi,256m,2,
2026-01-14T12:00:00Z,api,api-1,v12,562Mi,2Gi,341m,2,
2026-01-14T12:00:00Z,billing,billing-0,v3,544Mi,4Gi,85m,1,
2026-01-14T12:00:00Z,search,search-0,v8,936Mi,3Gi,747m,1,
2026-01-15T12:00:00Z,api,api-0,v12,580Mi,2Gi,254m,2,
2026-01-15T12:00:00Z,api,api-1,v12,580Mi,2Gi,323m,2,
2026-01-15T12:00:00Z,billing,billing-0,v3,520Mi,4Gi,89m,1,
2026-01-15T12:00:00Z,search,search-0,v8,999Mi,3Gi,741m,1,
2026-01-16T12:00:00Z,api,api-0,v12,586Mi,2Gi,269m,2,
2026-01-16T12:00:00Z,api,api-1,v12,578Mi,2Gi,299m,2,
2026-01-16T12:00:00Z,billing,billing-0,v3,528Mi,4Gi,98m,1,
2026-01-16T12:00:00Z,search,search-0,v8,917Mi,3Gi,716m,1,
2026-01-17T12:00:00Z,api,api-0,v12,584Mi,2Gi,290m,2,
2026-01-17T12:00:00Z,api,api-1,v12,581Mi,2Gi,396m,2,
2026-01-17T12:00:00Z,billing,billing-0,v3,500Mi,4Gi,103m,1,
2026-01-17T12:00:00Z,search,search-0,v8,905Mi,3Gi,729m,1,
2026-01-18T12:00:00Z,api,api-0,v12,570Mi,2Gi,343m,2,
2026-01-18T12:00:00Z,api,api-1,v12,583Mi,2Gi,324m,2,
2026-01-18T12:00:00Z,billing,billing-0,v3,536Mi,4Gi,86m,1,
2026-01-18T12:00:00Z,search,search-0,v8,956Mi,3Gi,713m,1,
2026-01-19T12:00:00Z,api,api-0,v12,587Mi,2Gi,303m,2,
2026-01-19T12:00:00Z,api,api-1,v12,567Mi,2Gi,265m,2,
2026-01-19T12:00:00Z,billing,billing-0,v3,503Mi,4Gi,83m,1,
2026-01-19T12:00:00Z,search,search-0,v8,994Mi,3Gi,710m,1,
2026-01-20T12:00:00Z,api,api-0,v12,598Mi,2Gi,288m,2,
2026-01-20T12:00:00Z,api,api-1,v12,598Mi,2Gi,260m,2,
2026-01-20T12:00:00Z,billing,billing-0,v3,534Mi,4Gi,111m,1,
2026-01-20T12:00:00Z,search,search-0,v8,974Mi,3Gi,715m,1,
2026-01-21T12:00:00Z,api,api-0,v12,580Mi,2Gi,259m,2,
2026-01-21T12:00:00Z,api,api-1,v12,567Mi,2Gi,385m,2,
2026-01-21T12:00:00Z,billing,billing-0,v3,518Mi,4Gi,106m,1,
2026-01-21T12:00:00Z,search,search-0,v8,983Mi,3Gi,712m,1,
2026-01-22T12:00:00Z,api,api-0,v12,590Mi,2Gi,301m,2,
2026-01-22T12:00:00Z,api,api-1,v12,575Mi,2Gi,362m,2,
2026-01-22T12:00:00Z,billing,billing-0,v3,526Mi,4Gi,111m,1,
2026-01-22T12:00:00Z,search,search-0,v8,904Mi,3Gi,714m,1,
2026-01-23T12:00:00Z,api,api-0,v12,586Mi,2Gi,363m,2,
2026-01-23T12:00:00Z,api,api-1,v12,575Mi,2Gi,359m,2,
2026-01-23T12:00:00Z,billing,billing-0,v3,513Mi,4Gi,111m,1,
2026-01-23T12:00:00Z,search,search-0,v8,924Mi,3Gi,702m,1,
2026-01-24T12:00:00Z,api,api-0,v12,562Mi,2Gi,315m,2,
2026-01-24T12:00:00Z,api,api-1,v12,576Mi,2Gi,312m,2,
2026-01-24T12:00:00Z,billing,billing-0,v3,533Mi,4Gi,93m,1,
2026-01-24T12:00:00Z,search,search-0,v8,998Mi,3Gi,714m,1,
2026-01-25T12:00:00Z,api,api-0,v12,586Mi,2Gi,316m,2,
2026-01-25T12:00:00Z,api,api-1,v12,569Mi,2Gi,333m,2,
2026-01-25T12:00:00Z,billing,billing-0,v3,503Mi,4Gi,100m,1,
2026-01-25T12:00:00Z,search,search-0,v8,972Mi,3Gi,707m,1,
2026-01-26T12:00:00Z,api,api-0,v12,596Mi,2Gi,353m,2,
2026-01-26T12:00:00Z,api,api-1,v12,562Mi,2Gi,376m,2,
2026-01-26T12:00:00Z,billing,billing-0,v3,524Mi,4Gi,85m,1,
2026-01-26T12:00:00Z,search,search-0,v8,955Mi,3Gi,713m,1,
2026-01-27T12:00:00Z,api,api-0,v12,596Mi,2Gi,292m,2,
2026-01-27T12:00:00Z,api,api-1,v12,581Mi,2Gi,325m,2,
2026-01-27T12:00:00Z,billing,billing-0,v3,542Mi,4Gi,110m,1,
2026-01-27T12:00:00Z,search,search-0,v8,982Mi,3Gi,720m,1,
2026-01-28T12:00:00Z,api,api-0,v12,586Mi,2Gi,385m,2,
2026-01-28T12:00:00Z,api,api-1,v12,573Mi,2Gi,318m,2,
2026-01-28T12:00:00Z,billing,billing-0,v3,521Mi,4Gi,105m,1,
2026-01-28T12:00:00Z,search,search-0,v8,963Mi,3Gi,704m,1,
2026-01-29T12:00:00Z,api,api-0,v12,577Mi,2Gi,298m,2,
2026-01-29T12:00:00Z,api,api-1,v12,562Mi,2Gi,351m,2,
2026-01-29T12:00:00Z,billing,billing-0,v3,539Mi,4Gi,88m,1,
2026-01-29T12:00:00Z,search,search-0,v8,998Mi,3Gi,717m,1,
2026-01-30T12:00:00Z,api,api-0,v12,563Mi,2Gi,292m,2,
2026-01-30T12:00:00Z,api,api-1,v12,600Mi,2Gi,368m,2,
2026-01-30T12:00:00Z,billing,billing-0,v3,536Mi,4Gi,110m,1,
2026-01-30T12:00:00Z,search,search-0,v8,995Mi,3Gi,725m,1,
2026-01-31T12:00:00Z,api,api-0,v12,584Mi,2Gi,305m,2,
2026-01-31T12:00:00Z,api,api-1,v12,560Mi,2Gi,304m,2,
2026-01-31T12:00:00Z,billing,billing-0,v3,2700Mi,4Gi,800m,1,
2026-01-31T12:00:00Z,search,search-0,v8,920Mi,3Gi,700m,1,
2026-02-01T12:00:00Z,api,api-0,v12,599Mi,2Gi,315m,2,
2026-02-01T12:00:00Z,api,api-1,v12,567Mi,2Gi,351m,2,
2026-02-01T12:00:00Z,billing,billing-0,v3,549Mi,4Gi,104m,1,
2026-02-01T12:00:00Z,search,search-0,v8,928Mi,3Gi,735m,1,
2026-02-02T12:00:00Z,api,api-0,v12,563Mi,2Gi,301m,2,
2026-02-02T12:00:00Z,api,api-1,v12,570Mi,2Gi,334m,2,
2026-02-02T12:00:00Z,billing,billing-0,v3,535Mi,4Gi,110m,1,
2026-02-02T12:00:00Z,search,search-0,v8,967Mi,3Gi,728m,1,
2026-02-03T12:00:00Z,api,api-0,v12,561Mi,2Gi,270m,2,
2026-02-03T12:00:00Z,api,api-1,v12,562Mi,2Gi,278m,2,
2026-02-03T12:00:00Z,billing,billing-0,v3,531Mi,4Gi,115m,1,
2026-02-03T12:00:00Z,search,search-0,v8,932Mi,3Gi,738m,1,
2026-02-04T12:00:00Z,api,api-0,v12,568Mi,2Gi,260m,2,
2026-02-04T12:00:00Z,api,api-1,v12,583Mi,2Gi,270m,2,
2026-02-04T12:00:00Z,billing,billing-0,v3,549Mi,4Gi,113m,1,
2026-02-04T12:00:00Z,search,search-0,v8,901Mi,3Gi,719m,1,
