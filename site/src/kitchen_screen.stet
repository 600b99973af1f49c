// Registering a kitchen, and keeping its details up to date.
import editing { Draft }
import router
import widgets/toasts
import ../../src/kitchens { KitchenDetails }
import ./layout { Field, Shell }

view KitchenScreen() at "/kitchen" in Shell {
  live kitchen = await Server.kitchens.mine()

  <title>"Your kitchen"</title>
  <hgroup>
    <h1>"Your kitchen"</h1>
    <p>"The group sees its name. Only a chef who is sent to visit you sees the rest."</p>
  </hgroup>
  if @kitchen is some(details) {
    <KitchenEditor details={details}/>
  } else {
    <KitchenRegistration/>
  }
}

view KitchenRegistration() {
  var draft = Draft<KitchenDetails>.blank()

  <form
    class="card"
    edits={edit @draft}
    key={1}
    on.submit={
      await Server.kitchens.register(form)
      router.push("/")
    }
  >
    <KitchenFields details={edit @draft}/>
    <footer><button class="primary">"Put my kitchen in the draw"</button></footer>
  </form>
}

view KitchenEditor(details: KitchenDetails) {
  var draft = Draft.of(details)

  <form
    class="card"
    edits={edit @draft}
    key={1}
    on.submit={
      await Server.kitchens.update(form)
      toasts.show("Your kitchen's details are saved.", kind: :success)
    }
  >
    <KitchenFields details={edit @draft}/>
    <footer><button class="primary">"Save"</button></footer>
  </form>
}

view KitchenFields(edit details: Draft<KitchenDetails>) {
  <Field label="Kitchen name" value={edit @details.name} required autocomplete="organization"/>
  <Field label="Address" value={edit @details.address} required autocomplete="street-address"/>
  <div>
    <label>
      "When and how to call"
      <textarea
        rows="2"
        placeholder="Tuesday to Saturday, 6 am to 2 pm. Ring at the yard door."
        value={edit @details.calling_notes}
      ></textarea>
    </label>
  </div>
}
