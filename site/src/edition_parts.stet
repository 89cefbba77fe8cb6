// How the screens name and describe an edition.
import ../../share/dates { written }
import ../../share/price_book { Edition }

// An edition has the same color wherever it appears. style.css has six.
pub fn hue(number: Int) -> Int { (number - 1) % 6 + 1 }

pub view EditionBadge(number: Int) {
  <span class="badge edition edition-{hue(number)}">"Edition {number}"</span>
}

pub fn transition_sentence(number: Int, edition: Edition) -> Text {
  if number == 1 {
    return "It's the first edition, so no stay can begin before it."
  }

  match edition.transition {
    :keep => "Containers that arrive before {written(edition.starts)} keep their old terms."
    :switch => "Containers in the yard switch to it on {written(edition.starts)}, with their free days and day count unchanged."
    :switch_with_free_days => "Containers in the yard switch to it on {written(edition.starts)}, with any extra free days, counted from their arrival. Those charged for a day before then get no extra."
  }
}
