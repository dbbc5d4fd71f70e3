// The dialects that a plan can start from.
import ./dialect { Dialect }
import ./spelling { can_spell_anything }
import ./syntax { Syntax }

pub type Preset = postgres | postgres_csv | mysql | mysql_csv | csv | tsv

pub fn Preset.dialect(self) -> Dialect {
  claim self is :tsv or can_spell_anything(result.syntax)

  match self {
    :postgres => postgres(Syntax { delimiter: '\t', backslash: :postgres, null_markers: [`\N`] })
    :postgres_csv => postgres(Syntax { quote: '"', null_markers: [""] })
    :mysql => mysql(Syntax { delimiter: '\t', null_markers: [`\N`] })
    // With ENCLOSED BY, MySQL also takes the bare word NULL for a missing value.
    :mysql_csv => mysql(Syntax { quote: '"', null_markers: [`\N`, "NULL"] })
    :csv => plain(Syntax { quote: '"' })
    :tsv => plain(Syntax { delimiter: '\t' })
  }
}

fn postgres(syntax: Syntax) -> Dialect {
  Dialect {
    syntax: Syntax { ..syntax, end_marker: `\.` },
    binary: :postgres_hex,
    true_as: ["t", "true"],
    false_as: ["f", "false"],
    stores_non_finite: true,
  }
}

fn mysql(syntax: Syntax) -> Dialect {
  Dialect {
    syntax: Syntax { ..syntax, backslash: :mysql },
    binary: :raw,
    true_as: ["1"],
    false_as: ["0"],
    min_year: 1000,
    stores_zero_dates: true,
    stores_nul: true,
  }
}

fn plain(syntax: Syntax) -> Dialect {
  Dialect { syntax: Syntax { ..syntax, line_end: :either, null_markers: [""], skips_bom: true } }
}
