// Why the bits that `blame` gathers name the same traits as `explain`, in the same order.
part of explanation

// Whether the bits are set for just those of the hole's suspects that are among `own`.
spec fn are_culprits(culprits: Culprits, hole: Hole, own: [Trait]) -> Bool {
  every bit in 0..16 {
    has_bit(culprits, bit) == (bit < suspects(hole).size and own.has(suspects(hole)[bit]))
  }
}

spec fn is_blame(blame: Blame, own: [Trait], wanted: Trait) -> Bool {
  every needle in 0..notches_per_trait {
    are_culprits(blame[needle], notches.holes_of(wanted)[needle], own)
  }
}

spec fn is_in_order(traits: [Trait]) -> Bool {
  every j in 0..traits.size {
    every i in 0..j { Int(traits[i]) < Int(traits[j]) }
  }
}

// This is a fact about the table, which the prover checks for every entry.
proof fn suspects_are_right() {
  claim every hole in 0..notches.hole_count { is_in_order(suspects(hole)) }
  claim every hole in 0..notches.hole_count {
    every trait: Trait {
      suspects(hole).has(trait) == has_bit(notches.of_trait(trait), hole)
    }
  }
}

proof fn filter_keeps_order(traits: [Trait], keep: fn(Trait) -> Bool) {
  require is_in_order(traits)
  claim is_in_order(traits.filter(keep))

  if traits.size > 0 { filter_keeps_order(traits[..traits.size - 1], keep) }
}

proof fn one_order(a: [Trait], b: [Trait]) {
  require is_in_order(a), is_in_order(b)
  require every trait: Trait { a.has(trait) == b.has(trait) }
  claim a == b

  if a.size > 0 { prove b.has(a[a.size - 1]) }
  if b.size > 0 { prove a.has(b[b.size - 1]) }
  if a.size > 0 and b.size > 0 { one_order(a[..a.size - 1], b[..b.size - 1]) }
}

proof fn high_bits_are_clear(culprits: Culprits, count: Int) {
  require 0 <= count <= 16, every bit in 0..16 { bit < count or not has_bit(culprits, bit) }
  claim culprits < 1 << count
}

proof fn picked_is_a_filter<T: Exact>(items: [T], bits: u64, keep: fn(T) -> Bool) {
  require every position, item in items { has_bit(bits, position) == keep(item) }
  claim identical(picked(items, bits), items.filter(keep))

  if items.size > 0 { picked_is_a_filter(items[..items.size - 1], bits, keep) }
}

// It makes no difference whether the suspects are sifted for the moth's traits, or the other way.
proof fn cutters_are_suspects(hole: Hole, moth: Moth) {
  require moth.has_one_of_each()
  claim suspects(hole).filter(trait => moth.traits.has(trait)) == cutters(moth, hole)

  prove is_in_order(moth.traits)
  prove is_in_order(suspects(hole)) by { suspects_are_right() }
  prove every trait: Trait {
    suspects(hole).has(trait) == has_bit(notches.of_trait(trait), hole)
  }

  filter_keeps_order(suspects(hole), trait => moth.traits.has(trait))
  filter_keeps_order(moth.traits, trait => notches.has(notches.of_trait(trait), hole))
  prove every trait: Trait {
    cutters(moth, hole).has(trait) == (suspects(hole).has(trait) and moth.traits.has(trait))
  }

  one_order(suspects(hole).filter(trait => moth.traits.has(trait)), cutters(moth, hole))
}

proof fn culprits_are_the_cutters(culprits: Culprits, hole: Hole, moth: Moth) {
  require are_culprits(culprits, hole, moth.traits), moth.has_one_of_each()
  claim culprits < 1 << suspects(hole).size
  claim culprit_list(hole, culprits) == cutters(moth, hole)

  high_bits_are_clear(culprits, suspects(hole).size)
  picked_is_a_filter(suspects(hole), culprits, trait => moth.traits.has(trait))
  cutters_are_suspects(hole, moth)
}

proof fn every_needle_has_a_cutter(moth: Moth, trait: Trait) {
  require plain.is_notched_for(moth, trait)
  claim every cut in explain(moth, trait) { cut.traits.size > 0 }

  prove every hole in notches.holes_of(trait) { notches.cuts(moth.traits, hole) }
  prove every hole in notches.holes_of(trait) { cutters(moth, hole).size > 0 }
}

proof fn bits_show_a_shared_trait(bits: Culprits, traits: [Trait], own: [Trait]) {
  require traits.size <= 16
  require every bit in 0..16 {
    has_bit(bits, bit) == (bit < traits.size and own.has(traits[bit]))
  }

  claim (bits != 0) == any trait in own { traits.has(trait) }
}

proof fn suspects_notch(hole: Hole) {
  claim suspects(hole).size <= 16
  claim every trait: Trait {
    suspects(hole).has(trait) == has_bit(notches.of_trait(trait), hole)
  }

  suspects_are_right()
}

proof fn culprits_show_a_cut(culprits: Culprits, hole: Hole, own: [Trait]) {
  require are_culprits(culprits, hole, own)
  claim (culprits != 0) == notches.cuts(own, hole)

  suspects_notch(hole)
  bits_show_a_shared_trait(culprits, suspects(hole), own)
}

proof fn blame_shows_uncut(blamed: Blame, moth: Moth, wanted: Trait) {
  require is_blame(blamed, moth.traits, wanted)
  claim shows_uncut(blamed, moth, wanted)

  prove every needle, hole in notches.holes_of(wanted) {
    (blamed[needle] != 0) == notches.cuts(moth.traits, hole)
  } by {
    culprits_show_a_cut(blamed[needle], hole, moth.traits)
  }
}
