part of search

// He can't use a letter before the step that inspects it. If two designs agree on the beads of his
// first `taken` steps, he takes those steps on both. He then stops on both, or picks the same bead.
pub proof fn letters_are_ignored_until_seen(
  pattern: Pattern,
  letters: [u8],
  changed: [u8],
  name: [u8],
  round: [Bead],
  taken: Size,
) {
  require name.size >= 1
  require search(pattern, letters, name, round) returns _
  require search(pattern, changed, name, round) returns _
  require taken <= search(pattern, letters, name, round).steps.size
  require every step in search(pattern, letters, name, round).steps[..taken] {
    changed.get(step.bead) == letters.get(step.bead)
  }

  spec steps = search(pattern, letters, name, round).steps
  spec others = search(pattern, changed, name, round).steps
  claim taken <= others.size and others[..taken] == steps[..taken]
  claim others.get(taken)?.bead == steps.get(taken)?.bead

  // On each design, the steps that are returned are the passes of the loop.
  each_pass_is_a_step(pattern, letters, name, round)
  each_pass_is_a_step(pattern, changed, name, round)

  // The groom is in the same state on both designs after each of those steps.
  prove every n in 0..taken + 1 {
    n <= others.size
      and search.given(pattern, changed, name, round).reaches(n)
      and identical(
        search.given(pattern, changed, name, round).after(n).groom,
        search.given(pattern, letters, name, round).after(n).groom,
      )
      and identical(
        search.given(pattern, changed, name, round).after(n).steps,
        search.given(pattern, letters, name, round).after(n).steps,
      )
  }
}

// Changing letters that the groom never inspects makes no difference to any of his steps.
pub proof fn unseen_letters_are_ignored(
  pattern: Pattern,
  letters: [u8],
  changed: [u8],
  name: [u8],
  round: [Bead],
) {
  require name.size >= 1
  require search(pattern, letters, name, round) returns _
  require search(pattern, changed, name, round) returns _
  require every step in search(pattern, letters, name, round).steps {
    changed.get(step.bead) == letters.get(step.bead)
  }

  claim search(pattern, changed, name, round).steps == search(pattern, letters, name, round).steps

  spec all = search(pattern, letters, name, round).steps.size
  letters_are_ignored_until_seen(pattern, letters, changed, name, round, all)
}

// Ties the passes of the search's loop to the steps that it returns.
proof fn each_pass_is_a_step(pattern: Pattern, letters: [u8], name: [u8], round: [Bead]) {
  require name.size >= 1
  require search(pattern, letters, name, round) returns _

  spec steps = search(pattern, letters, name, round).steps
  claim every n in 0..steps.size + 1 {
    search.given(pattern, letters, name, round).reaches(n)
      and search.given(pattern, letters, name, round).after(n).steps == steps[..n]
      and search.given(pattern, letters, name, round).after(n).groom.next_bead()
        == steps.get(n)?.bead
  }

  spec passes = search.given(pattern, letters, name, round).passes()
  prove search.given(pattern, letters, name, round).reaches(passes)
    and identical(search.given(pattern, letters, name, round).after(passes).steps, steps)
  prove search.given(pattern, letters, name, round).after(passes).groom.next_bead() is none
  prove every n in 0..passes + 1 { search.given(pattern, letters, name, round).reaches(n) }
  prove every n in 0..passes + 1 {
    search.given(pattern, letters, name, round).after(n).steps.size == n
  }

  prove every n in 0..passes + 1 {
    every i in 0..n {
      search.given(pattern, letters, name, round).after(i).groom.next_bead()
        == search.given(pattern, letters, name, round).after(n).steps[i].bead
    }
  }

  prove every n in 0..passes + 1 {
    every i in 0..n + 1 {
      search.given(pattern, letters, name, round).after(i).steps
        == search.given(pattern, letters, name, round).after(n).steps[..i]
    }
  }
}
