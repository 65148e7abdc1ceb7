// Makes the reply to every failure. The library's own has no room for more fields, such as a
// clash's `clashes_with`, so a failure may carry a whole body.
import error
import server/http

const attachment: Str = "body"

pub fn with_body(take failure: error.Error, take json_body: Text) -> error.Error {
  error.with_attachment(failure, attachment, json_body.into_bytes())
}

pub fn render(request: http.Request, failure: error.Error) -> http.Response {
  if failure.attachments() is [(name, body)] and name == attachment {
    return http.json(failure.status, body.utf8_lossy())
  }

  http.json_errors(request, failure)
}
