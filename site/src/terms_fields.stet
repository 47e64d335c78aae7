// The fields in which a host types a summit's terms.
import editing { Draft }
import ../../share/spelling { filled_lines, is_same_meaning }
import ../../share/terms { TypedTerms, max_meanings, max_rounds, min_meanings }
import ./layout { Field }
import ./sample_lists { sample_lists }

pub view TermsFields(edit draft: Draft<TypedTerms>) {
  live count = filled_lines(@draft.meanings.text()).size

  // This keeps what the host has typed, and stops when the list is full.
  fn add_meanings(more: [Text]) {
    var lines = filled_lines(@draft.meanings.text())
    for meaning in more {
      is_listed = lines.any(line => is_same_meaning(line, meaning))
      if not is_listed and lines.size < max_meanings { lines.push(meaning) }
    }

    @draft.meanings.set(lines.join("\n"))
  }

  <Field label="Title" value={edit @draft.title} placeholder="The Kitchen Table Accords" required/>
  <div>
    <label>
      "Meanings"
      <textarea
        name="meanings"
        value={edit @draft.meanings}
        placeholder="a wet sock\ngood morning\nthe last biscuit"
        required
      ></textarea>
    </label>
    <small class="muted">
      "One to a line, from {min_meanings} to {max_meanings}. You have {@count}."
    </small>
  </div>
  <div class="row">
    <small class="muted">"Add a ready-made list:"</small>
    for list in sample_lists {
      <button type="button" class="small" on.click={add_meanings(list.meanings)}>
        {list.name}
      </button>
    }
  </div>
  <label>
    "Rounds"
    <select value={edit @draft.rounds}>
      for rounds in 1..=max_rounds {
        <option value="{rounds}">"{rounds.with_noun("turn", "turns")} for each delegate"</option>
      }
    </select>
  </label>
  <div>
    <label><input type="checkbox" checked={edit @draft.is_high_stakes}/> "High stakes"</label>
    <small class="muted">"Challenges are scarce, and inventions pay."</small>
  </div>
}
