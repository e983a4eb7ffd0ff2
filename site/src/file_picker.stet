// Collects the files that go with a request or an answer. They're sent with it, as one step.
import icons { Icon }
import locale
import uploads { DropZone, FileButton }
import ../../share/file_limits { max_file_bytes, max_files }

pub data Picked { file: File, name: Text }

pub fn files_of(picked: [Picked]) -> List<File> { picked.map(it => it.file) }

// Files can also be dropped or pasted on the children.
pub view FilePicker(edit picked: List<Picked>, children: view()) {
  var problem = ""

  fn add(chosen: List<File>) {
    @problem = ""
    for file in chosen {
      name = Files.name(file)
      if Files.size(file) > max_file_bytes {
        @problem = "{name} is over {locale.file_size(max_file_bytes)}. Send a link to it instead."
      } else if @picked.size >= max_files {
        @problem = "You can attach up to {max_files} files at a time."
      } else {
        @picked.push(Picked { file, name })
      }
    }
  }

  <DropZone class="picker" on.files={add(value)}>
    children()
    <div class="row">
      <FileButton class="ghost small" on.files={add(value)}>
        <Icon name={icons.paperclip}/>"Attach files"
      </FileButton>
      for index, file in @picked key index {
        <button
          type="button"
          class="small"
          aria-label="Remove {file.name}"
          on.click={_ = @picked.remove(index)}
        >
          {file.name}
          <Icon name={icons.x}/>
        </button>
      }
    </div>
    if not @problem.is_empty() { <p class="danger" role="alert">{@problem}</p> }
  </DropZone>
}
