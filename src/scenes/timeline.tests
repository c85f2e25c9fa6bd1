// The versions that approvals make, and the dates that they govern.
import json
import server/scenarios { move_clock }
import ../main { with_server }
import ../protocol { Protocol }
import ../samples { driving_for, edited, on_day, paying }
import ./lab { Draft, is_refused, running_lab }

test "each date from the first approval on has one version" with scenarios {
  with_server(() => {
    lab = running_lab()
    for number in 2..=3 {
      _ = lab.file(number - 1, paying(5_000 + number))
      _ = lab.vote(lab.cy, number, number - 1)
    }

    _ = lab.send(lab.ann, Draft { based_on: 1, protocol: driving_for(110), not_before: on_day(19) })
    _ = lab.vote(lab.cy, 4, 3)

    expect is_refused(lab.bo.get("{lab.study}/governing?on={on_day(-1)}"), 404, "not_approved")
    expect lab.bo.get("{lab.study}/governing?on=2027-02-30").status() == 400
    expect [0, 1, 18, 19].map(day => lab.governing(day)) == [1, 3, 3, 4]
    expect lab.bo.get("{lab.study}/governing?on=9999-12-31").int_at("number") == 4
    expect lab.timeline()
      == `[{"version":1,"starts_on":"2027-03-01","ends_before":"2027-03-02"},`
        + `{"version":3,"starts_on":"2027-03-02","ends_before":"2027-03-20"},`
        + `{"version":4,"starts_on":"2027-03-20","ends_before":null}]`

    expect lab.bo.get("{lab.study}/governing").int_at("number") == 1
    move_clock(24h)
    expect lab.bo.get("{lab.study}/governing").int_at("number") == 3
  })
}

test "a version shows its merged protocol, and its drift when it was approved" with scenarios {
  with_server(() => {
    lab = running_lab()
    _ = lab.file(1, paying(5_500))
    _ = lab.file(1, driving_for(110))
    for number in 2..=3 { _ = lab.vote(lab.cy, number, number - 1) }

    version = lab.version(3)
    expect json.decode<Protocol>(version.json_at("protocol"))
      == edited(driving_for(110), it => it.payment.base_cents = 5_500)
    expect version.text_at("basis") == "chair" and version.int_at("baseline_version") == 1
    expect version.int_at("drift.size") == 3
    for missing in [-1, 0, 4] { expect lab.version(missing).status() == 404 }
  })
}
