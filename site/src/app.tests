// A scene's tabs share its server's clock, so it takes a fake server to set the two apart.
import test_server { TestRequest, TestResponse, text_response }
import test_tabs { css, open_tab }

type FakeServer { time: Moment }

FakeServer is Server {
  fn handle(edit self, request: TestRequest) -> TestResponse? {
    match request.path {
      "/_calls/account/my_name" => json_reply(`"ann"`)
      "/_calls/chamber/server_time" => json_reply("\"{@time}\"")
      "/_calls/chamber/visit" => json_reply(visit.replace("DEADLINE", "{@time + 30s}"))
      else => none
    }
  }
}

fn json_reply(body: Str) -> TestResponse {
  TestResponse { ..text_response(200, body), headers: [("content-type", "application/json")] }
}

const visit = `{"inside": {"code": "S", "host": "ann", "is_host": true,`
  + `"terms": {"title": "T", "meanings": ["a", "b", "c", "d", "e", "f", "g", "h"], "rounds": 1},`
  + `"seats": [{"id": "a", "name": "ann", "nation": "vesk", "is_you": true, "is_awaited": true,`
  + `"has_left": false, "was_put_out": false, "has_card": false, "reputation": 10}],`
  + `"stage": {"translating": {"number": 0, "speaker_id": "a", "word": "zub"}},`
  + `"deadline": "DEADLINE", "may_put_out": false,`
  + `"your_notes": [], "rulings": [], "phrasebook": [], "known_words": []}}`

test "the countdown goes by the server's clock, and not the device's"
    with test_tabs, Server = FakeServer { time: Moment.epoch() } {
  expect open_tab("/summits/S").texts(css(".deadline")) == ["30 seconds left"]
}
