// Decides which of a service's advice a sample belongs to.
//
// Its owner is the newest advice that its instance has moved for, so older advice isn't blamed for
// its trouble. What's newest goes by the sample's time, or folding it again could hand it to advice
// that has been repeated since. Each list of trials here has the newest advice last.
import ./quantities { Resource }
import ./samples { Sample }
import ./trial { Share, Trial }

// `is_new` is false for a sample that may have been noted before.
pub fn note_sample(edit trials: List<Trial>, sample: Sample, is_new: Bool) {
  for resource in Resource.all {
    owner = find_owner(trials, resource, sample)
    for at in 0..trials.size {
      if trials[at].resource != resource { continue }
      share = share_of(trials, at, owner, sample)
      trials[at].note(sample, is_new, share)
    }
  }
}

// Returns the position of the advice that owns the sample, if any does.
fn find_owner(trials: [Trial], resource: Resource, sample: Sample) -> Size? {
  for at, trial in reverse trials {
    if trial.resource == resource
        and trial.response_in(sample) == :moved
        and not is_before_overtaking(trials, at, sample) {
      return at
    }
  }

  none
}

// Advice that's newer than the owner gets the whole sample too, since the instance may have had its
// size already, or may still be at its old one.
fn share_of(trials: [Trial], at: Size, owner: Size?, sample: Sample) -> Share {
  if owner is some(newer) and at < newer {
    return if trials[newer].is_reduction() { :size_of_newer_reduction } else { :size_only }
  }

  if is_before_overtaking(trials, at, sample) { :size_only } else { :whole }
}

// The sample is from before the advice at this position overtook some other, and its instance has
// moved for that other.
fn is_before_overtaking(trials: [Trial], at: Size, sample: Sample) -> Bool {
  trial = trials[at]
  trial.overtook_after(sample.time)
    and trials[..at].any(
      other => other.resource == trial.resource
        and other.newest_since(sample.time) >= trial.first_given
        and other.response_in(sample) == :moved
    )
}
