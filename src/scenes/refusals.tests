// The words in which a bad request is refused. Each feature's own scenes say when it is.
import server/scenarios
import ./helpers {
  combine, correct, deliver_on, extend, officer, operations, refusal_in, with_red_and_blue,
}

with scenarios

test "a 400 says what's wrong with the request" {
  with_red_and_blue(["a"], () => {
    expect extend(["a"], until: "2027-04-01").status() == 200
    refusals = [
      (deliver_on("a", "2027-03-02"), "on: can't be in the future"),
      (deliver_on("a", "1969-12-31"), "on: can't be before 1970"),
      (extend(["a"], until: "2027-03-01"), "until: must be in the future"),
      (correct(officer(), "a", `"program":null`), "program: can't be null"),
      (correct(operations(), "a", `"series":"s"`), "series: can only be null"),
      (
        operations().post("/observations/a/failure", `{}`),
        "repeat: is needed, and is null if there's no repeat",
      ),
      (
        correct(operations(), "a", `"preview":true`),
        "Send exactly one of delivered_on, failure, series, extended_until and program.",
      ),
      (combine("m", []), "A product is made from 1 to 1,000 observations in all."),
    ]

    for (reply, message) in refusals {
      expect refusal_in(reply) == "400 bad_request" and reply.text_at("message") == message
    }
  })
}
