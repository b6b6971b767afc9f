// Puts a variation into words.
import ./plan { Question }
import ./variation { Swap, Variation }

// `label_at` names the item at a position of the conventional answer.
pub fn explain(varied: Variation, question: Question, label_at: fn(Size) -> Text) -> Text {
  steps = traded_items(varied.swaps, label_at).map(((first, second)) => match question {
    :order(_) | :partial_order(_) => "{first} and {second} traded places"
    :choice(_) => "{second} was chosen in place of {first}"
    :identifier(_) => "identifier {second} was given in place of {first}"
  })

  "{varied.site}, call {varied.call}: {steps.join(", then ")}"
}

// Names the two items of each swap, which an earlier swap may have put there.
fn traded_items(swaps: [Swap], label_at: fn(Size) -> Text) -> List<(Text, Text)> {
  var moved = Map<Size, Text>()
  swaps.map(swap => {
    first = moved.get(swap.first) else label_at(swap.first)
    second = moved.get(swap.second) else label_at(swap.second)
    moved[swap.first] = second
    moved[swap.second] = first
    (first, second)
  })
}
