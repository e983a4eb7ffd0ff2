// The buttons at the top of a project's page that only the studio has.
import editing { Draft }
import icons { Icon }
import router
import widgets/dialog
import widgets/menus { Menu, MenuItem }
import ../../src/overviews { Overview }
import ../../src/projects
import ./contacts_dialog { ContactsDialog }
import ./layout { Field }
import ./new_proposal { NewProposalDialog }
import ./request_forms { NewRequestDialog }

type Tool = request | proposal | contacts | rename

pub view StudioTools(project: Overview) {
  live may_delete = Server.projects.may_delete(project.id)
  var tool: Tool? = none

  fn deliver() {
    detail = "Both clocks stop for good, and no more requests can be posted."
    if await dialog.confirm(
      "Mark “{project.names.name}” as delivered?",
      detail: detail,
      accept: "It's delivered",
    ) {
      await Server.projects.deliver(project.id)
    }
  }

  fn delete() {
    if await dialog.confirm(
      "Delete “{project.names.name}”?",
      accept: "Delete it",
      is_destructive: true,
    ) {
      await Server.projects.delete(project.id)
      router.replace("/")
    }
  }

  <Menu aria-label="Manage">
    view label() { "Manage" <Icon name={icons.chevron_down}/> }
    <MenuItem on.click={@tool = :contacts}>"Client's people"</MenuItem>
    <MenuItem on.click={@tool = :rename}>"Rename"</MenuItem>
    if not project.is_delivered {
      <MenuItem on.click={@tool = :proposal}>"Propose a change"</MenuItem>
      <MenuItem on.click={await deliver()}>"Mark as delivered"</MenuItem>
      if @may_delete == true { <MenuItem on.click={await delete()}>"Delete"</MenuItem> }
    }
  </Menu>
  if not project.is_delivered {
    if project.contacts.is_empty() {
      <button class="primary" on.click={@tool = :contacts}>
        <Icon name={icons.user_plus}/>"Add the client"
      </button>
    } else {
      <button class="primary" on.click={@tool = :request}>
        <Icon name={icons.plus}/>"New request"
      </button>
    }
  }

  match @tool {
    some(:request) => <NewRequestDialog
      project_id={project.id}
      zone={project.original_promise.zone}
      on.close={@tool = none}
    />
    some(:proposal) => <NewProposalDialog project_id={project.id} on.close={@tool = none}/>
    some(:contacts) => <ContactsDialog project={project} on.close={@tool = none}/>
    some(:rename) => <RenameDialog project={project} on.close={@tool = none}/>
    none => {}
  }
}

view RenameDialog(project: Overview, on.close) {
  var draft = Draft.of(project.names)

  <dialog.Dialog aria-label="Rename the project" on.close={on.close()}>
    <form
      edits={edit @draft}
      key={project.id}
      on.submit={
        await Server.projects.rename(project.id, form)
        on.close()
      }
    >
      <h2>"Rename the project"</h2>
      <Field label="Project" value={edit @draft.name} required/>
      <Field label="Client" value={edit @draft.client} required/>
      <footer>
        <button type="button" on.click={on.close()}>"Cancel"</button>
        <button class="primary">"Save"</button>
      </footer>
    </form>
  </dialog.Dialog>
}
