// A picture that a cleaner has sent.
import server/attachments
import ./state { Visit }

// It has a copy of its visit, which never changes, so that it can be indexed by the visit's fields.
pub data Photo {
  visit_id: Text,
  visit: Visit,
  uploaded_at: Moment,
  file: attachments.File,
  media_type: Text,
}
