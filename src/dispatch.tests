import error
import ./samples { answered, at, noon_request, withdrawn }

fn service() -> Service {
  Service { api: web.Client { site: web.site("https://grid.example/v1") } }
}

test "a request is put at its own address, and withdrawn by deleting it" {
  var http = web.FakeHttp {
    replies: [
      web.reply(200, `{"answer": "pending", "withdrawn": false}`),
      web.reply(200, `{"answer": "accepted", "withdrawn": true}`),
    ],
  }

  with Http = edit http {
    expect service().ask("mill", noon_request(:asked), at("11:00")) == answered(:pending)
    expect service().withdraw("mill", noon_request(:asked)) == withdrawn(:accepted)
  }

  expect http.sent.map(sent => "{sent.method} {sent.url}") == [
    "PUT https://grid.example/v1/sites/mill/requests/earlier",
    "DELETE https://grid.example/v1/sites/mill/requests/earlier",
  ]
  expect http.sent[0].body.utf8_lossy()
    == `{"call":"noon","kw":100,`
      + `"start":"2027-03-01T12:00:00.000Z","end":"2027-03-01T13:00:00.000Z",`
      + `"answer_by":"2027-03-01T11:00:00.000Z"}`
}

test "an error or a garbled reply is never taken for an answer" {
  (status, body) = each(
    (500, `{"answer": "accepted", "withdrawn": false}`),
    (404, `{"answer": "refused", "withdrawn": true}`),
    (200, `{"answer": "accepted"}`),
    (200, `{"answer": "maybe", "withdrawn": false}`),
    (200, "<html>"),
  )
  with Http = web.FakeHttp { replies: [web.reply(u16(status), body)] } {
    expect service().ask("mill", noon_request(:asked), at("11:00")) fails error.Error { .. }
  }
}

test "a reply counts whichever 2xx status it has" {
  status = each(u16(200), 201, 202)
  with Http = web.FakeHttp {
    replies: [web.reply(status, `{"answer": "refused", "withdrawn": false}`)],
  } {
    expect service().ask("mill", noon_request(:asked), at("11:00")) == answered(:refused)
  }
}
