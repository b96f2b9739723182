// What a reply says about a photo.
import json { Json }
import time { Date }
import ./photo { Photo, Status }

pub data PhotoView is Json {
  id: Text,
  status: Status,
  visit: Text,
  hotel: Text,
  room: Text,
  day: Date,
  uploaded_at: Moment,
  media_type: Text,
  size: Int,
  sha256: Text,
  picture: Text,
}

pub fn photo_view(id: Str, photo: Photo) -> PhotoView {
  PhotoView {
    id,
    status: photo.status(),
    visit: photo.visit_id,
    hotel: photo.visit.hotel,
    room: photo.visit.room,
    day: photo.visit.day,
    uploaded_at: photo.uploaded_at,
    media_type: photo.media_type,
    size: photo.file.blob.size,
    sha256: photo.file.sha256,
    picture: "/photos/{id}/picture",
  }
}
