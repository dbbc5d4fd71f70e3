import ./framing
import ./helpers { plan_of }

fn lines(input: [u8]) -> List<Text> {
  plan = plan_of("csv", "postgres", [`integer; "round": "up"`, "text"])
  record = framing.first_record(plan.source.syntax, input)
  row = Row { number: 3, line: 5, record, is_past_end: false }
  incidents_of(bridge.convert(plan, record))
    .map(each_one => each_one.json_line(plan, row).replace("\n", ""))
}

test "a clean row has no lines" { expect lines("1,x\n").is_empty() }

test "a change shows the value before and after" {
  expect lines("1.2,x\n") == [
    `{"row":3,"line":5,"column":"a","action":"changed","problem":"rounded",`
      + `"source":"1.2","written":"2"}`,
  ]
}

test "a held row shows its bad values, and no changes, since none was made" {
  expect lines(concat(["1.2,", [0xe9], "\n"])) == [
    `{"row":3,"line":5,"column":"b","action":"held","problem":"bad_encoding",`
      + `"source":{"hex":"e9"}}`,
  ]
}

test "a damaged record has no column" {
  expect lines("1\n") == [`{"row":3,"line":5,"action":"held","problem":"wrong_field_count"}`]
}
