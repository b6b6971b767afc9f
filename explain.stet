// Puts a run's variations into words.
import ./ids { GivenId }
import ./plan { Question }
import ./site_call { SiteCall }
import ./variation { Swap, Variation }

// Keeps what a report needs from a run: each variation in words, and each identifier that was given
// out. Printing items is slow, so it keeps nothing unless it `is_on`.
pub type Explainer {
  is_on: Bool,
  pub readonly texts: List<Text> = [],
  pub readonly given_ids: List<GivenId> = [],
}

pub fn Explainer.new(is_on: Bool) -> Explainer { Explainer { is_on } }

// `label_at` names the item at a position of the conventional answer.
pub fn Explainer.add_variation(
  edit self,
  varied: Variation,
  question: Question,
  label_at: fn(Size) -> Text,
) {
  if @is_on { @texts.push(explain(varied, question, label_at)) }
}

pub fn Explainer.add_id(edit self, describe: fn() -> GivenId) {
  if @is_on { @given_ids.push(describe()) }
}

fn explain(varied: Variation, question: Question, label_at: fn(Size) -> Text) -> Text {
  steps = traded_items(varied.swaps, label_at).map(((first, second)) => match question {
    :order(_) | :partial_order(_) => "{first} and {second} traded places"
    :choice(_) => "{second} was chosen in place of {first}"
    :identifier(_) => given_in_place(second, first)
  })

  at_call(varied.site_call(), steps.join(", then "))
}

// For a call that got an earlier one's number. If it was varied too, this is what `explain` says.
pub fn explain_id(given: GivenId) -> Text {
  replaced = if given.id == given.front { given.conventional } else { given.front }
  at_call(given.taker, given_in_place("{given.id}", "{replaced}"))
}

fn at_call(at: SiteCall, words: Str) -> Text { "{at.site}, call {at.call}: {words}" }

fn given_in_place(id: Str, replaced: Str) -> Text {
  "identifier {id} was given in place of {replaced}"
}

// Names the two items of each swap, which an earlier swap may have put there.
fn traded_items(swaps: [Swap], label_at: fn(Size) -> Text) -> List<(Text, Text)> {
  var moved = Map<Size, Text>()
  swaps.map(swap => {
    first = moved.get(swap.first) else label_at(swap.first)
    second = moved.get(swap.second) else label_at(swap.second)
    moved[swap.first] = second
    moved[swap.second] = first
    (first, second)
  })
}
