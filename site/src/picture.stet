// A work's picture, which is its photograph, or else a pattern that suggests its material.
import calls { Seen }
import uploads
import widgets/dialog
import ../../share/catalogue { Details }
import ../../src/photos { ShownPhoto }
import ../../src/works { ShownWork }

// The photograph's id is in its address so that a browser fetches a new one.
pub view Picture(work_id: Str, details: Details, photo_id: Text?) {
  if photo_id is some(id) {
    <img class="picture" src="/photos/{work_id}?photo={id}" alt={details.name()} loading="lazy"/>
  } else {
    <div class="picture of-{details.material.name}"></div>
  }
}

pub view PhotoButtons(work: ShownWork) {
  // allow(unchecked-edit): deciding_on would take their own slow upload for someone else's change
  live seen = Seen.of(ShownPhoto { work_id: work.id, photo_id: work.photo_id })

  action upload(file: File, work_id: Text) {
    queue if running

    _ = await uploads.send(file, () => await Server.photos.set(@seen, file), group: work_id)
  }

  <div class="row">
    // A file that waited its turn would be refused, for not having seen the one before it.
    <uploads.FileButton
      class="small"
      accept="image/jpeg,image/png"
      multiple={false}
      disabled={uploads.is_sending(work.id)}
      on.files={for file in value { upload(file, work.id) }}
    >
      if work.photo_id is none { "Add a photograph, up to 3 MB" } else { "Replace photograph" }
    </uploads.FileButton>
    if work.photo_id is not none {
      <button
        class="small ghost"
        on.click={
          asked_about = @seen
          if await dialog.confirm(
            "Remove this photograph?",
            accept: "Remove",
            is_destructive: true,
          ) {
            await Server.photos.remove(asked_about)
          }
        }
      >
        "Remove photograph"
      </button>
    }
  </div>
  <uploads.UploadList group={work.id}/>
}
