// How a stored run is shown, both by the routes for runs and among an outlook's downloads.
import json { Json }
import time { Date, YearMonth }
import ./labels { Labels }
import ./state { Upload }

pub data RunResponse is Json {
  id: Text,
  model: Text,
  version: Text,
  start: Date,
  first_month: YearMonth,
  last_month: YearMonth,
  size: Int,
  sha256: Text,
  contributor: Text,
  uploaded_at: Moment,
  download: Text,
}

pub spec fn RunResponse.shows(self, upload: Upload) -> Bool {
  Upload { labels, file, .. } = upload
  @model == labels.model
    and @version == labels.version
    and @start == labels.start
    and @first_month == labels.first_month
    and @last_month == labels.last_month
    and @size == file.blob.size
    and @sha256 == file.sha256
    and @download == "/runs/{@id}/file"
}

pub fn describe_run(id: Str, upload: Upload) -> RunResponse {
  claim result.id == id and result.shows(upload)

  Labels { model, version, start, first_month, last_month } = upload.labels
  RunResponse {
    id,
    model,
    version,
    start,
    first_month,
    last_month,
    size: upload.file.blob.size,
    sha256: upload.file.sha256,
    contributor: upload.contributor,
    uploaded_at: upload.uploaded_at,
    download: "/runs/{id}/file",
  }
}
