// Mock Latin names. There are a thousand genera and a thousand epithets, so each species has its
// own.
import ./species

pub const word_count = 1000

const genus_starts = words("""
  Acro Actino Aero Amphi Aniso Astro Brachy Calli Cerato Crypto Cyclo Dasy Dendro Eury Glypho
  Hemi Hetero Holo Hylo Lasio Lepto Litho Lopho Meso Nycto Odonto Ortho Oxy Pachy Phyllo Platy
  Poly Proto Rhizo Seleno Sphino Steno Tricho Xylo Zygo
  """)

const genus_ends = words("""
  bia campa cera chroa desma dora gaster gramma lepis loba mene mima morpha neura nota pasta
  phaga phila phora plaga poda ptera soma stigma thrix
  """)

const epithet_starts = words("""
  acuti alti angusti bi brevi clari crassi curvi densi denti falci flexi fragili gracili hirti
  lati laxi longi luni mini molli multi nudi obtusi ovi pauci plani pulchri quadri recti rotundi
  semi seri seti spini stelli tenui tri umbri uni
  """)

const epithet_ends = words("""
  cauda ceps cincta collis comis cornis costa dorsa fascia fera formis frons gera gutta linea
  macula margo notata palpis pennis pes picta puncta signa vena
  """)

// This has no factor in common with a million, so multiplying by it shuffles the indexes, and cards
// that are neighbors don't share a genus.
const shuffle_factor = 618_033

fn words(text: Str) -> List<Text> { text.words().map(word => "{word}") }

pub fn of_species(index: species.Index) -> Text {
  (genus_number, epithet_number) = word_numbers(index)
  "{genus(genus_number)} {epithet(epithet_number)}"
}

// Returns which genus and which epithet a species has.
pub fn word_numbers(index: species.Index) -> (Int, Int) {
  shuffled = (index + 1) * shuffle_factor % species.count
  (shuffled / word_count, shuffled % word_count)
}

pub fn genus(number: Int) -> Text { compound(genus_starts, genus_ends, number) }

pub fn epithet(number: Int) -> Text { compound(epithet_starts, epithet_ends, number) }

fn compound(starts: [Text], ends: [Text], number: Int) -> Text {
  "{starts[number / ends.size]}{ends[number % ends.size]}"
}
