// Where a parent says who they are, and what they're looking for.
import editing { Draft }
import icons { Icon }
import widgets/toasts
import ../../share/profile { Seeking }
import ../../src/profiles
import ./layout { Field, Shell }
import ./warnings { may_save }

view ProfileScreen() at "/profile" in Shell {
  live saved = await Server.profiles.mine()
  var draft = Draft.of(@saved)

  <title>"Your profile"</title>
  <main class="flow narrow">
    <hgroup>
      <h1>"Your profile"</h1>
      <p>"The group's members and leaders can read this, so share only what you're happy to."</p>
    </hgroup>
    <form
      class="card"
      edits={edit @draft}
      key={1}
      on.submit={
        // A profile that doesn't fit is refused below, and so takes no day away.
        if @draft.value() is some(entered) and entered.seeking != @saved.seeking {
          if not await may_save(:seeking(entered.seeking)) { return }
        }

        await Server.profiles.save(form)
        toasts.show("Your profile is saved.", kind: :success)
      }
    >
      <Field label="Name" value={edit @draft.name} required/>
      <fieldset>
        <legend>"What are you looking for?"</legend>
        <div class="choices">
          for seeking in Seeking.all {
            <SeekingChoice seeking={seeking} chosen={edit @draft.seeking}/>
          }
        </div>
      </fieldset>
      <div class="pair">
        <Field label="Area" value={edit @draft.area} placeholder="Northside"/>
        <Field label="Children's ages" value={edit @draft.children} placeholder="5 and 8"/>
      </div>
      <div>
        <label>
          "About you"
          <textarea
            rows="3"
            value={edit @draft.about}
            placeholder="What do you and your children like doing?"
          ></textarea>
        </label>
      </div>
      <footer><button class="primary">"Save profile"</button></footer>
    </form>
  </main>
}

table wording(seeking: Seeking) -> (Str, Str) {
  :playdates => ("Playdates", "On days when we both have our children")
  :company   => ("Adult company", "On days when we're both child-free")
  :both      => ("Both", "Either kind of day suits me")
}

view SeekingChoice(seeking: Seeking, edit chosen: Draft<Seeking>) {
  (title, hint) = wording(seeking)

  <label class="choice">
    <input type="radio" value={seeking} checked={edit @chosen} aria-label={title}/>
    <span class="choice-icons">
      if seeking != :company { <Icon name={icons.baby} class="playdate"/> }
      if seeking != :playdates { <Icon name={icons.coffee} class="company"/> }
    </span>
    <strong>{title}</strong>
    <small>{hint}</small>
  </label>
}
