// The storekeeper's forms that add a van and edit one.
import editing { Draft }
import widgets/dialog
import ../../src/people
import ../../src/vans { ListedVan, VanDetails }
import ./layout { Field }

pub view NewVan(on.close) {
  var draft = Draft<VanDetails>.blank()

  <dialog.Dialog aria-label="New van" on.close={on.close()}>
    <form
      edits={edit @draft}
      key={1}
      on.submit={
        _ = await Server.vans.add(form)
        await on.close()
      }
    >
      <h2>"New van"</h2>
      <VanFields van={edit @draft}/>
      <footer>
        <button type="button" on.click={on.close()}>"Cancel"</button>
        <button class="primary">"Add"</button>
      </footer>
    </form>
  </dialog.Dialog>
}

pub view VanEditor(van: ListedVan, on.close) {
  var draft = Draft.of(van.details)

  <dialog.Dialog aria-label="Edit the van" on.close={on.close()}>
    <form
      edits={edit @draft}
      key={van.id}
      on.submit={
        await Server.vans.update(van.id, form)
        await on.close()
      }
    >
      <h2>"Edit the van"</h2>
      <VanFields van={edit @draft}/>
      <label>
        <input type="checkbox" checked={edit @draft.is_retired}/>
        "Off the road, so that it starts no more days"
      </label>
      <footer>
        <button type="button" on.click={on.close()}>"Cancel"</button>
        <button class="primary">"Save"</button>
      </footer>
    </form>
  </dialog.Dialog>
}

view VanFields(edit van: Draft<VanDetails>) {
  live everyone = Server.people.list()

  <Field
    label="Name or number plate"
    value={edit @van.name}
    placeholder="MH 12 QW 4021"
    required
    autofocus
  />
  <Field label="Route" value={edit @van.route} placeholder="Hadapsar and Mundhwa"/>
  if @everyone is some(everyone) {
    <div>
      <label>
        "Salesperson"
        <select value={edit @van.salesperson_id}>
          <option value="">"Nobody"</option>
          for person in everyone if not person.is_disabled {
            <option value={person.id}>"{person.name} · {person.email}"</option>
          }
        </select>
      </label>
    </div>
  }
}
