// The conflicts that a member has declared, and the form for another.
import widgets/dialog
import ../../share/ties { Tie }
import ../../src/conflicts { Declaration }
import ../../src/directory { Listing }
import ./layout { Field, Shell }

view ConflictsScreen() at "/conflicts" in Shell {
  live declared = await Server.conflicts.mine()
  live group = await Server.directory.list()
  live undeclared =
    @group.filter(other => not other.is_mine and @declared.all(it => it.kitchen_id != other.id))

  <title>"Conflicts"</title>
  <hgroup>
    <h1>"Conflicts"</h1>
    <p>
      "You won't be sent to a kitchen that you name here, and lose at once any visit that you have to it. Its chef won't be given a visit to yours, and neither of you can review the other's fixes."
    </p>
  </hgroup>
  <div class="note">
    <p>
      "There's one exception: a chef who already holds a visit to your kitchen keeps it, and can still log it. If your conflict stands then, the report says so, without your reason. Everyone is shown this, drawn or not."
    </p>
  </div>
  <div class="columns">
    <section>
      <h2>"Declared by you"</h2>
      if @declared.is_empty() {
        <p class="empty">"You haven't declared any conflicts."</p>
      }
      <ul class="list" tabindex="-1">
        for declaration in @declared { <DeclarationRow declaration={declaration}/> }
      </ul>
      <p class="muted">
        "Only you can read your reasons. The group sees how many conflicts you've declared. A conflict changes who may visit you, and never your chance of being drawn."
      </p>
    </section>
    <section>
      <h2>"Declare a conflict"</h2>
      if @undeclared.is_empty() {
        <p class="empty">"There's no other kitchen to name."</p>
      } else {
        <DeclarationForm kitchens={@undeclared}/>
      }
    </section>
  </div>
}

view DeclarationRow(declaration: Declaration) {
  fn take_back() {
    question = "Take back your conflict with {declaration.kitchen}?"
    detail = "You could then be sent to audit each other."
    if await dialog.confirm(question, detail, accept: "Take it back") {
      await Server.conflicts.take_back(declaration.kitchen_id)
    }
  }

  <li>
    <div>
      <strong>{declaration.kitchen}</strong>
      <small>
        {declaration.tie.label}
        if not declaration.note.is_blank() { " · {declaration.note}" }
      </small>
    </div>
    <button
      class="small"
      aria-label="Take back the conflict with {declaration.kitchen}"
      on.click={await take_back()}
    >
      "Take back"
    </button>
  </li>
}

view DeclarationForm(kitchens: List<Listing>) {
  <form
    class="card"
    on.submit={
      await Server.conflicts.declare(form)
      form.reset()
    }
  >
    <label>
      "Conflict with"
      <select name="kitchen_id" required>
        <option value="">"Choose a kitchen"</option>
        for other in kitchens {
          <option value={other.id}>"{other.kitchen} ({other.chef})"</option>
        }
      </select>
    </label>
    <label>
      "Reason"
      <select name="tie">
        for tie in Tie.all { <option value={tie.name}>{tie.label}</option> }
      </select>
    </label>
    <Field label="Note to yourself" name="note" placeholder="Optional" autocomplete="off"/>
    <footer><button class="primary">"Declare conflict"</button></footer>
  </form>
}
