import ./column { Column }
import ./helpers { column_refusal, plan_json, plan_of, refusal, source_refusal }
import ./preset { Preset }
import ./zones { Zones }

test "a preset needs no settings, and a column has no rules unless they're given" {
  preset = each(Preset.all)
  plan = plan_of(preset.name, "csv", ["text"])
  expect plan.source == preset.dialect()
  expect plan.columns is [
    Column {
      name: "a",
      column_type: :text(:unlimited),
      is_nullable: true,
      rounding: none,
      may_truncate: false,
      zones: Zones { source: none, destination: none, ambiguous: none },
      zero_date: none,
      if_missing: none,
    },
  ]
}

test "a misspelled setting is refused" {
  expect source_refusal(`"delimeter": ";"`).contains("delimeter")
  expect column_refusal(`text; "trunkate": true`).contains("trunkate")
}

test "columns need known types and names of their own" {
  expect column_refusal("timestamp") == `column "a": "timestamp" isn't a type, or needs a size`
  expect refusal(plan_json("csv", "csv", [])) == "there are no columns"
  expect refusal(plan_json("csv", "csv", ["text", "text"]).replace(`"b"`, `"a"`))
    == `column "a" is listed twice`
}
