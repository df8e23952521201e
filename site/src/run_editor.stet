// The coordinator's forms for opening a run and changing its details.
import editing { Draft }
import router
import ../../share/run_details { RunDetails }
import ../../src/account
import ../../src/runs
import ./layout { Field, Shell }

// A handler who follows a link to one of these forms gets the refusal in its place.
view CoordinatorsOnly(children: view()) in Shell {
  live is_coordinator = await Server.account.is_coordinator()

  if @is_coordinator { children() } else { <h1>"Only a coordinator can open or edit a run."</h1> }
}

view NewRunScreen() at "/runs/new" in CoordinatorsOnly {
  var draft = Draft<RunDetails>.blank()

  <title>"Open a run"</title>
  <h1>"Open a run"</h1>
  <form
    class="card"
    edits={edit @draft}
    key={1}
    on.submit={
      id = await Server.runs.open(form)
      router.push("/runs/{id}")
    }
  >
    <RunFields details={edit @draft}/>
    <footer>
      <button class="primary">"Open for orders"</button>
      <button type="button" on.click={router.push("/")}>"Cancel"</button>
    </footer>
  </form>
}

view EditRunScreen(id: Text) at "/runs/{id}/edit" in CoordinatorsOnly {
  live run = await Server.runs.one(id)
  var draft = Draft.of(@run.details)

  <title>"Edit {@run.details.title}"</title>
  <h1>"Edit {@run.details.title}"</h1>
  <form
    class="card"
    edits={edit @draft}
    key={id}
    on.submit={
      await Server.runs.change(id, form)
      router.push("/runs/{id}")
    }
  >
    <RunFields details={edit @draft}/>
    <footer>
      <button class="primary">"Save run"</button>
      <button type="button" on.click={router.push("/runs/{id}")}>"Cancel"</button>
    </footer>
  </form>
}

view RunFields(edit details: Draft<RunDetails>) {
  <Field label="Name" value={edit @details.title} required placeholder="Spring visits"/>
  <div class="columns" style.--column-width="9rem" style.--gap="1rem">
    <Field label="Cards per sheet" value={edit @details.capacity} inputmode="numeric" required/>
    <Field label="Price per sheet ($)" value={edit @details.price} inputmode="decimal" required/>
    <Field
      label="Shipping ($, optional)"
      value={edit @details.shipping}
      inputmode="decimal"
      placeholder="0"
    />
    <Field label="Order by (optional)" value={edit @details.order_by} type="date"/>
  </div>
  <p class="muted">
    "Each dog needs at least one space on the sheet. Shipping is for the whole run, and is split evenly among the orders on the sheet. The date is a reminder, and the run takes orders until you close it."
  </p>
  <label>
    "Note for handlers (optional)"
    <textarea value={edit @details.note} placeholder="How to pay, and where to pick up"></textarea>
  </label>
}
