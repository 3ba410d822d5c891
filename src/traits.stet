// What can be observed about a moth. A feature is a question, such as its season, and a trait is
// one answer, such as summer.

pub table Feature | title: Str {
  pattern         | "wing pattern"
  color           | "color"
  size            | "size"
  antennae        | "kind of antennae"
  season          | "season"
  flight          | "flight time"
  habitat         | "habitat"
  food            | "food plant"
}

// A trait's name is the word that a user types for it.
pub table Trait | feature: Feature {
  plain         | :pattern
  banded        | :pattern
  spotted       | :pattern
  striped       | :pattern
  marbled       | :pattern
  speckled      | :pattern
  eyed          | :pattern
  zigzag        | :pattern
  veined        | :pattern
  bordered      | :pattern
  checkered     | :pattern
  clouded       | :pattern
  white         | :color
  cream         | :color
  yellow        | :color
  orange        | :color
  red           | :color
  pink          | :color
  green         | :color
  blue          | :color
  gray          | :color
  brown         | :color
  black         | :color
  silver        | :color
  tiny          | :size
  small         | :size
  medium        | :size
  large         | :size
  giant         | :size
  threadlike    | :antennae
  feathery      | :antennae
  combed        | :antennae
  clubbed       | :antennae
  spring        | :season
  summer        | :season
  autumn        | :season
  winter        | :season
  dawn          | :flight
  day           | :flight
  dusk          | :flight
  night         | :flight
  woodland      | :habitat
  heath         | :habitat
  meadow        | :habitat
  marsh         | :habitat
  dunes         | :habitat
  moor          | :habitat
  garden        | :habitat
  orchard       | :habitat
  hedgerow      | :habitat
  mountain      | :habitat
  riverbank     | :habitat
  farmland      | :habitat
  oak           | :food
  birch         | :food
  willow        | :food
  poplar        | :food
  pine          | :food
  beech         | :food
  elm           | :food
  hazel         | :food
  hawthorn      | :food
  apple         | :food
  bramble       | :food
  heather       | :food
  nettle        | :food
  dock          | :food
  clover        | :food
  thistle       | :food
  ivy           | :food
  privet        | :food
  ragwort       | :food
  bedstraw      | :food
  grass         | :food
  reed          | :food
  lichen        | :food
  moss          | :food
}

pub fn Feature.traits(self) -> List<Trait> { Trait.all.filter(trait => trait.feature == self) }
