// The dialects that a plan can start from.
import ./dialect { Dialect }
import ./encoding { Encoding, EncodingName }
import ./spec/spelling { can_spell_anything }
import ./syntax { Backslash, Syntax }

pub type Preset = postgres | postgres_csv | mysql | mysql_csv | csv | tsv

pub fn Preset.dialect(self) -> Dialect {
  claim self is :tsv or can_spell_anything(result.syntax)
  claim (result.database == :postgres) == (self is :postgres | :postgres_csv)
  claim (result.database == :mysql) == (self is :mysql | :mysql_csv)

  match self {
    :postgres => postgres(Syntax { delimiter: '\t', backslash: :postgres, null_markers: [`\N`] })
    :postgres_csv => postgres(Syntax { quote: '"', null_markers: [""] })
    :mysql => mysql(Syntax { delimiter: '\t' })
    :mysql_csv => mysql(Syntax { quote: '"' })
    :csv => plain(Syntax { quote: '"' })
    :tsv => plain(Syntax { delimiter: '\t' })
  }
}

pub table Preset.encoding(self, name: EncodingName) -> Encoding {
  :mysql or :mysql_csv | :windows1252 => :mysql_latin1
  _                    | :windows1252 => :windows1252
  _                    | :utf8        => :utf8
  _                    | :utf8mb3     => :utf8mb3
  _                    | :latin1      => :latin1
  _                    | :ascii       => :ascii
}

// The preset's markers, once a plan has chosen the quote and the escapes.
pub fn Preset.null_markers(self, quote: u8?, backslash: Backslash) -> List<Text> {
  if self is :mysql | :mysql_csv { return mysql_null_markers(quote, backslash) }
  @dialect().syntax.null_markers
}

// LOAD DATA takes \N for a missing value only with ESCAPED BY, and NULL only with ENCLOSED BY.
table mysql_null_markers(quote: u8?, backslash: Backslash) -> List<Text> {
  none | :literal => []
  none | _        => [`\N`]
  _    | :literal => ["NULL"]
  _    | _        => [`\N`, "NULL"]
}

fn postgres(syntax: Syntax) -> Dialect {
  Dialect {
    syntax: Syntax { ..syntax, end_marker: `\.` },
    database: :postgres,
    binary: :postgres_hex,
    true_as: ["t", "true"],
    false_as: ["f", "false"],
    stores_non_finite: true,
  }
}

fn mysql(syntax: Syntax) -> Dialect {
  Dialect {
    syntax: Syntax {
      ..syntax,
      backslash: :mysql,
      null_markers: mysql_null_markers(syntax.quote, :mysql),
      null_word: "NULL",
    },
    database: :mysql,
    binary: :raw,
    true_as: ["1"],
    false_as: ["0"],
    min_year: 1000,
    stores_zero_dates: true,
    stores_nul: true,
  }
}

fn plain(syntax: Syntax) -> Dialect {
  Dialect { syntax: Syntax { ..syntax, line_end: :either, null_markers: [""], skips_bom: true } }
}
