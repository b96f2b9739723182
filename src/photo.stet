// A picture that a cleaner has sent, and where it stands.
import time { Date }
import server/attachments
import server/store
import ./distance_index { Radius }
import ./fingerprint { Distance }
import ./pose { Pose }
import ./state { Round, TypeKey, Visit }

pub data Photo {
  visit_id: Text,
  visit: VisitSnapshot,
  uploaded_at: Moment,
  file: attachments.File,
  media_type: Text,
  flag: Flag?,
  retake: Retake? = none,
  serial: Serial? = none,
} where flag is none or retake is none

// The cleaner who sent it, who may no longer have its visit.
pub fn Photo.sender(self) -> Str { @visit.sender }

// A photo's visit as it was when the photo was sent, so that the photo can be indexed by these
// fields. It has no `cleaner`, since only the `Visit` knows who has it now.
pub data VisitSnapshot {
  hotel: Text,
  room: Text,
  room_type: Text,
  day: Date,
  round: Round,
  sender: Text,
}

pub VisitSnapshot is store.Row { sender as "cleaner" }

pub fn VisitSnapshot.new(visit: Visit) -> VisitSnapshot {
  // The rules and the code both call this, so only this claim would notice a field that's mixed up.
  claim (result.hotel, result.room, result.room_type, result.day, result.round, result.sender)
    == (visit.hotel, visit.room, visit.room_type, visit.day, visit.round, visit.cleaner)

  Visit { hotel, room, room_type, day, round, cleaner } = visit
  VisitSnapshot { hotel, room, room_type, day, round, sender: cleaner }
}

pub fn VisitSnapshot.type_key(self) -> TypeKey { (@hotel, @room_type) }

// A hotel's pictures are numbered in the order that they're accepted.
pub type Serial = Int where 1 <= it

// Marks another shot of the photo `original_id`, which is from the same visit. If that was waiting,
// so does the retake, on the evidence of the photo `flagged_id`, until it has a verdict of its own.
pub data Retake { original_id: Text, flagged_id: Text?, verdict: Verdict? = none }
  where verdict is none or flagged_id is not none

// Why a photo was held for review. It lists the closest matches, and counts them all.
pub data Flag {
  threshold: Radius,
  typical_distance: Distance?,  // between honest photos of its room type, if that was known yet
  matches: List<Match>,
  match_count: Int,
  verdict: Verdict? = none,
} where 1 <= matches.size <= match_count

// `is_same_file` says that the flagged file is this photo's, or was taken as a retry of it. The
// distance is from the flagged grid in `pose`. Earlier releases only compared grids as they were
// sent.
pub data Match { photo_id: Text, distance: Distance, is_same_file: Bool, pose: Pose = :as_sent }

// `separate` says that the photo is a copy of none of its listed matches.
pub type Finding = separate | reused

pub type Note = Text where it.size <= 4_000

pub data Verdict { finding: Finding, note: Note, supervisor: Text, given_at: Moment }

pub type Status = accepted | under_review | rejected

// Whether it has had to wait for a verdict, which it may have by now.
pub fn Photo.was_held(self) -> Bool { @flag is not none or @retake?.flagged_id is not none }

// Returns the id of the photo whose flag held this one, given this one's own.
pub fn Photo.flagged_id(self, own_id: Str) -> Text? {
  if @flag is not none { own_id } else { @retake?.flagged_id }
}

pub fn Photo.verdict(self) -> Verdict? { @flag?.verdict else @retake?.verdict }

// A status isn't stored, so there's no way to reject a photo but a verdict.
pub fn Photo.status(self) -> Status {
  spec findings = [@flag?.verdict?.finding, @retake?.verdict?.finding]
  claim (result == :rejected) == findings.has(:reused)
  claim (result == :accepted)
    == ((@flag is none and @retake?.flagged_id is none) or findings.has(:separate))

  if not @was_held() { return :accepted }
  verdict = @verdict() else return :under_review
  match verdict.finding {
    :separate => :accepted
    :reused => :rejected
  }
}

pub fn Photo.with_verdict(self, verdict: Verdict) -> Photo {
  // The rules and the code both call this, so only these claims would notice a change to the
  // evidence.
  claim result.verdict() == verdict
  claim Photo { ..result, flag: @flag, retake: @retake } == self
  claim result.flag.map(judged => Flag { ..judged, verdict: @flag?.verdict }) == @flag
  claim result.retake.map(judged => Retake { ..judged, verdict: none })
    == @retake.map(waiting => Retake { ..waiting, verdict: none })

  if @flag is some(flag) { return Photo { ..self, flag: Flag { ..flag, verdict } } }
  retake = @retake else panic("only a photo that was held gets a verdict")
  Photo { ..self, retake: Retake { ..retake, verdict } }
}
