// The fields in which a host types a summit's terms.
import editing { Draft }
import ../../share/terms { TypedTerms, filled_lines, max_meanings, max_rounds, min_meanings }
import ./layout { Field }

pub view TermsFields(edit draft: Draft<TypedTerms>) {
  live count = filled_lines(@draft.meanings.text()).size

  <Field label="Title" value={edit @draft.title} placeholder="The Kitchen Table Accords" required/>
  <div>
    <label>
      "Meanings"
      <textarea
        name="meanings"
        value={edit @draft.meanings}
        placeholder="a wet sock\ngood morning\nthe last biscuit"
        required
      ></textarea>
    </label>
    <small class="muted">
      "One to a line, from {min_meanings} to {max_meanings}. You have {@count}."
    </small>
  </div>
  <label>
    "Rounds"
    <select value={edit @draft.rounds}>
      for rounds in 1..=max_rounds {
        <option value="{rounds}">"{rounds.with_noun("turn", "turns")} for each delegate"</option>
      }
    </select>
  </label>
}
