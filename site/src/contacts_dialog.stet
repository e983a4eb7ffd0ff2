// Where the studio chooses who from the client is on a project.
import avatar { Avatar }
import widgets/dialog
import ../../src/contacts
import ../../src/overviews { Overview }
import ./layout { Field }

pub view ContactsDialog(project: Overview, on.close) {
  live accounts = Server.contacts.accounts(project.id)

  <dialog.Dialog aria-label="The client's people" on.close={on.close()}>
    <form
      on.submit={
        await Server.contacts.add(project.id, form)
        form.reset()
      }
    >
      <h2>"People from {project.names.client}"</h2>
      if not project.contacts.is_empty() {
        <ul class="list">
          for contact in project.contacts {
            <li>
              <Avatar name={contact.name}/>
              <div>
                <span class="row" style.flex-wrap="wrap">
                  <span class="contact">{contact.name}</span>
                  if @accounts?.first_where(it => it.id == contact.id) is some(account) {
                    if account.is_invited { <span class="badge">"Invited"</span> }
                    if account.is_disabled { <span class="badge danger">"Disabled"</span> }
                  }
                </span>
              </div>
              <button
                type="button"
                class="ghost small"
                aria-label="Remove {contact.name}"
                on.click={await Server.contacts.remove(project.id, contact.id)}
              >
                "Remove"
              </button>
            </li>
          }
        </ul>
      }
      <div class="columns" style.--column-width="9rem">
        <Field label="Their name" name="name" required autofocus autocomplete="off"/>
        <Field label="Their email" name="email" type="email" required autocomplete="off"/>
      </div>
      <small class="muted">
        "They'll see this project and can answer its requests. Anyone who is new here gets an invitation by email."
      </small>
      <footer>
        <button type="button" on.click={on.close()}>"Close"</button>
        <button class="primary">"Add to project"</button>
      </footer>
    </form>
  </dialog.Dialog>
}
