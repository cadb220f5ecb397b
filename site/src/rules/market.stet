// What both kinds of market share. A day at either is ten stacks, which dealer.stet deals. Its kind
// and its number decide them all, so that two people can play the same one.
import json { Json }

pub const round_count = 10

pub type MarketNumber = Int where 1 <= it <= 9999
pub type Round = Int where 0 <= it < round_count

pub fn random_number() -> MarketNumber { 1 + Random.below(9999) }

// `word` comes before a market's number, in a sentence and in a link, and `title` in a heading.
pub table MarketKind | word: Str   | title: Str {
  street             | "market"    | "Market"
  wholesale          | "wholesale" | "Wholesale"
}

pub MarketKind is Json

pub data Market { kind: MarketKind, number: MarketNumber }
