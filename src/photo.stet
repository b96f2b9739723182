// A picture that a cleaner has sent, and where it stands.
import server/attachments
import ./distance_index { Radius }
import ./fingerprint { Distance }
import ./state { Visit }

// It has a copy of its visit, which never changes, so that it can be indexed by the visit's fields.
pub data Photo {
  visit_id: Text,
  visit: Visit,
  uploaded_at: Moment,
  file: attachments.File,
  media_type: Text,
  flag: Flag?,
}

// Why a photo was held for review. It lists the closest matches, and counts them all.
pub data Flag {
  threshold: Radius,
  typical_distance: Distance?,  // between honest photos of its room type, if that was known yet
  matches: List<Match>,
  match_count: Int,
  verdict: Verdict? = none,
} where 1 <= matches.size <= match_count

// `is_same_file` says that the flagged file is this photo's, or was taken as a retry of it.
pub data Match { photo_id: Text, distance: Distance, is_same_file: Bool }

// `separate` says that the photo is a copy of none of its listed matches.
pub type Finding = separate | reused

pub type Note = Text where it.size <= 4_000

pub data Verdict { finding: Finding, note: Note, supervisor: Text, given_at: Moment }

pub type Status = accepted | under_review | rejected

// A status isn't stored, so there's no way to reject a photo but a verdict.
pub fn Photo.status(self) -> Status {
  claim (result == :rejected) == (@flag?.verdict?.finding == :reused)
  claim (result == :accepted) == (@flag is none or @flag?.verdict?.finding == :separate)

  flag = @flag else return :accepted
  verdict = flag.verdict else return :under_review
  match verdict.finding {
    :separate => :accepted
    :reused => :rejected
  }
}

pub fn Photo.with_verdict(self, verdict: Verdict) -> Photo {
  // The rules and the code both call this, so only this claim would notice a change to the
  // evidence.
  claim result.flag is some(judged)
    and judged.verdict == verdict
    and Photo { ..result, flag: Flag { ..judged, verdict: @flag?.verdict } } == self

  flag = @flag else panic("only a flagged photo gets a verdict")
  Photo { ..self, flag: Flag { ..flag, verdict } }
}
