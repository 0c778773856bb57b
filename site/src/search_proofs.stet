part of search

// Changing letters that the groom never inspects makes no difference to any of his steps.
pub proof fn unseen_letters_are_ignored(
  pattern: Pattern,
  letters: [u8],
  changed: [u8],
  name: [u8],
  round: [Bead],
) {
  require name.size >= 1
  require search(pattern, letters, name, round) returns _
  require search(pattern, changed, name, round) returns _
  require every step in search(pattern, letters, name, round).steps {
    changed.get(step.bead) == letters.get(step.bead)
  }

  claim search(pattern, changed, name, round).steps == search(pattern, letters, name, round).steps

  // The two searches go in step for as long as the first one lasts.
  spec passes = search.given(pattern, letters, name, round).passes()
  spec all_steps = search(pattern, letters, name, round).steps
  prove search.given(pattern, letters, name, round).reaches(passes)
    and identical(search.given(pattern, letters, name, round).after(passes).steps, all_steps)
  prove every n in 0..passes + 1 { search.given(pattern, letters, name, round).reaches(n) }
  prove every n in 0..passes + 1 {
    search.given(pattern, letters, name, round).after(n).steps.size == n
  }

  prove every n in 0..passes + 1 {
    every i in 0..n {
      search.given(pattern, letters, name, round).after(i).groom.next_bead()
        == search.given(pattern, letters, name, round).after(n).steps[i].bead
    }
  }

  prove every n in 0..passes + 1 {
    search.given(pattern, changed, name, round).reaches(n)
      and identical(
        search.given(pattern, changed, name, round).after(n).groom,
        search.given(pattern, letters, name, round).after(n).groom,
      )
      and identical(
        search.given(pattern, changed, name, round).after(n).steps,
        search.given(pattern, letters, name, round).after(n).steps,
      )
  }

  // So they stop together too.
  prove search.given(pattern, letters, name, round).after(passes).groom.next_bead() is none
  prove search.given(pattern, changed, name, round).reaches(passes)
    and search.given(pattern, changed, name, round).after(passes).groom.next_bead() is none
  prove not search.given(pattern, changed, name, round).reaches(passes + 1)
  spec other_passes = search.given(pattern, changed, name, round).passes()
  prove search.given(pattern, changed, name, round).reaches(other_passes)
    and search.given(pattern, changed, name, round).after(other_passes).groom.next_bead() is none
  prove every n in 0..other_passes + 1 { search.given(pattern, changed, name, round).reaches(n) }
  prove other_passes <= passes
  prove other_passes >= passes
  prove identical(
    search.given(pattern, changed, name, round).after(passes).steps,
    search(pattern, changed, name, round).steps,
  )
}
