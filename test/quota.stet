// Fills a member's real quota of 1 GiB, through the built server.
import exec
import io
import settings
import unix
import ./built { join, largest_audio, relabel, start, upload, upload_status }

const quota = 1 << 30
const new_tip: Url = "/tips?variety=quz"

fn main() {
  if FileInfo.disk_space(".") is :ok(space) and space.available < 2 * quota {
    return io.save(settings.path("SKIP_FILE") else panic("the disk is full"), "needs 2 GiB of disk")
  }

  url = settings.url("URL") else panic("URL isn't set")
  server = start()
  speaker = join(url, "ana", ["quz"])
  audio = List.filled(largest_audio, u8(7))
  var tip = ""
  for _ in 0..quota / largest_audio { tip = upload(speaker, new_tip, audio).tip }
  if upload_status(speaker, new_tip, "a") != 403 { panic("a byte over the quota wasn't refused") }
  if relabel(speaker, tip, 0, "quy", "Papa").variety != "quy" { panic("the label is the old one") }

  _ = upload(join(url, "beto", ["quz"]), new_tip, "a")
  _ = exec.stop(server, :term, 10s)
}
