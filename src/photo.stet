// A picture that a cleaner has sent, and where it stands.
import server/attachments
import ./distance_index { Radius }
import ./fingerprint { Distance }
import ./state { Visit }

// It has a copy of its visit, which never changes, so that it can be indexed by the visit's fields.
pub data Photo {
  visit_id: Text,
  visit: Visit,
  uploaded_at: Moment,
  file: attachments.File,
  media_type: Text,
  flag: Flag?,
}

// Why a photo was held for review. It lists the closest matches, and counts them all.
pub data Flag { threshold: Radius, matches: List<Match>, match_count: Int }
  where 1 <= matches.size <= match_count

pub data Match { photo_id: Text, distance: Distance, is_same_file: Bool }

pub type Status = accepted | under_review

pub fn Photo.status(self) -> Status {
  if @flag is none { :accepted } else { :under_review }
}
