// Guesses a picture for an item from its name, so that the volunteer seldom has to choose one.
import text_search

pub const fallback = "📦"

const keywords = [
  ("🚲", "bike bicycle"),
  ("🛴", "scooter"),
  ("🛹", "skateboard"),
  ("🛼", "skates"),
  ("⛺", "tent camping"),
  ("🎒", "backpack rucksack bag"),
  ("🎣", "fishing"),
  ("🎿", "ski snowboard"),
  ("🎾", "tennis racket racquet"),
  ("🧘", "yoga"),
  ("🏋️", "dumbbell kettlebell weights"),
  ("🎸", "guitar ukulele bass"),
  ("🎹", "piano keyboard synth"),
  ("🎻", "violin cello"),
  ("🥁", "drum"),
  ("🎧", "headphones earbuds"),
  ("🔊", "speaker amp"),
  ("💿", "record vinyl turntable"),
  ("📷", "camera lens"),
  ("🔭", "telescope binoculars"),
  ("💻", "laptop computer"),
  ("📺", "tv television monitor projector"),
  ("📱", "phone tablet reader kindle"),
  ("🎮", "console controller nintendo playstation xbox"),
  ("🎲", "game"),
  ("♟️", "chess"),
  ("🧩", "puzzle jigsaw lego"),
  ("🧸", "toy teddy"),
  ("📚", "book cookbook novel comic"),
  ("🎨", "paint painting easel"),
  ("🧵", "sewing yarn knitting"),
  ("☕", "coffee espresso kettle"),
  ("🍳", "pan wok skillet cooker blender mixer"),
  ("🪴", "plant monstera cactus fern"),
  ("🪑", "chair stool desk table"),
  ("🛋️", "sofa couch armchair"),
  ("💡", "lamp light"),
  ("🛠️", "drill tool toolbox saw"),
  ("🧥", "coat jacket"),
  ("👟", "shoe boot trainers"),
  ("🧳", "suitcase luggage"),
]

pub fn all() -> List<Text> {
  var pictures: List<Text> = [fallback]
  for (picture, _) in keywords { pictures.push(picture) }
  pictures
}

// The last word that's known decides, since a "bike lamp" is a lamp.
pub fn guess(name: Str) -> Text {
  spaced = text_search.fold(name).replace("-", " ").replace(",", " ")
  for word in reverse spaced.words().list() {
    for (picture, known) in keywords {
      if known.words().list().any(it => word == it or word == "{it}s") { return picture }
    }
  }

  fallback
}

expect guess("Two-person TENT") == "⛺" and guess("Bike lamp") == "💡"

expect guess("Board games, boxed") == "🎲"
  and guess("Contents") == fallback
  and guess("") == fallback
