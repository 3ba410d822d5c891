import ./helpers { food_pairs }

test "traits may be in any case, and one that's repeated counts once" {
  expect parse(["Oak", "summer", "oak"]) == [[:oak], [:summer]]
  expect parse(["Eyed/eyed", "GREEN/blue/green"]) == [[:eyed], [:green, :blue]]
}

test "words with the same set of traits count once, and those that only overlap stay separate" {
  expect parse(["brown/gray", "oak", "gray/brown/gray"]) == [[:brown, :gray], [:oak]]
  expect parse(["gray", "gray/brown", "brown/black", "brown"])
    == [[:gray], [:gray, :brown], [:brown, :black], [:brown]]
}

test "a word with an empty part is refused" {
  word = each("gray/", "/gray", "Gray//brown", "/")
  expect parse(["oak", word]) fails :empty_part(word)
}

test "an unknown trait or a word of mixed features is named as it was typed" {
  expect parse(["brown/Grey"]) fails :unknown_trait("Grey")
  expect parse([""]) fails :unknown_trait("")
  expect parse(["gray/brown/Oak", "mauve"]) fails :mixed_features("gray/brown/Oak")
}

test "the limit is 100 different observations, however often they're repeated" {
  words = food_pairs()
  expect parse(words[..100] + words[..100]).size == 100
  expect parse(words[..101]) fails :too_many
}

test "each different trait is named once, where it first came" {
  expect named_traits([[:gray, :brown], [:oak], [:black, :brown]]) == [:gray, :brown, :oak, :black]
}

test "a feature's observations clash just when no trait is common to them all" {
  expect clash([[:gray], [:oak], [:brown]], :color)
  expect clash([[:gray, :brown], [:brown, :black], [:black, :gray]], :color)
  expect not clash([[:gray, :brown]], :color)
  expect not clash([[:gray, :brown], [:brown, :black], [:brown]], :color)
  expect not clash([[:gray], [:oak], [:brown]], each(:food, :season))
}
