import ./expression
import ./tokens { Tokens }

fn kind_of(text: Str) -> Kind {
  var tokens = Tokens.new(text)
  of(expression.parse(edit tokens), Set<Text>.of(["uplift"]))
}

test kind_of {
  "2"                    => :bare
  "-1.5"                 => :bare
  "(1 / 2) * (3 + .5)"   => :bare
  "1.50"                 => :amount
  "1 + 0.50"             => :amount
  "cost"                 => :amount
  "-2 * uplift"          => :percentage
  "uplift * (1 / 2)"     => :percentage
  "uplift / 2.50"        => :percentage
  "uplift / count"       => :percentage
  "100% + uplift / 2"    => :percentage
  "50% * 50%"            => :percentage
  "50% / 25%"            => :percentage
  "2.00 * 10%"           => :amount
  "uplift * 1.25"        => :amount
  "uplift * count"       => :amount
  "uplift * (1 / count)" => :amount
  "4 * 110% * cost"      => :amount
  "3 / 75%"              => :amount
  "0.70 / (100% - 30%)"  => :amount
}
