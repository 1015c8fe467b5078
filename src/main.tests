// The scenes in scenes/ run the real server on a simulated network, disk and clock. These start it.
import server/scenarios

pub fn with_server(scene: fn()) { scenarios.run(main, scene) }

fn serve_small_quota() -> u8 {
  serve(attachments.Options { max_bytes_per_owner: 100, max_files_per_owner: 4 }) catch e {
    panic("the server failed: {e}")
  }

  0
}

// Each member may store 100 bytes, in four recordings. test/quota.stet fills the real quota.
pub fn with_small_quota(scene: fn()) { scenarios.run(serve_small_quota, scene) }
