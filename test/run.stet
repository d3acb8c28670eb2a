// Carries a fix through the built server, and checks that it's really on the disk.
import exec
import ./support/service

fn main() {
  var server = service.start()
  api = service.log_in()
  for version in ["1", "2"] {
    service.add_version(api, version)
    service.add_page(
      api,
      version,
      "install.md",
      "Install\nRun teh installer for version {version}\n",
    )
  }

  service.fix_everywhere(api, "2", "install.md", "Install\nRun the installer for version 2\n")
  _ = exec.stop(server, :kill, 0s)
  server = service.start()
  if service.page_text(api, "1", "install.md") != "Install\nRun the installer for version 1\n" {
    panic("the fix is lost")
  }

  service.stop(server)
}
