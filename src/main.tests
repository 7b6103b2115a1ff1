// The ways to run the real main on a simulated network and clock. The tests in scenes/ use them,
// and have a file for each subject.
import server/scenarios { HostProcess }

pub fn with_server(scenario: fn()) {
  scenarios.run(main, settings: ["--listen", "127.0.0.1:8090", "--page-mib", "1"], scenario)
}

// A simulated process has no memory limit, so this server is just told that it has 2 MiB.
fn small_main() -> u8 {
  options = cli.read<Options>("bands") catch _ { return 2 }
  serve(options.listen, Budget.new(1 << 30, 2 << 20))
  0
}

pub fn with_small_process(scenario: fn()) {
  scenarios.run(small_main, settings: ["--listen", "127.0.0.1:8090"], scenario)
}

// For a shutdown that may take longer than the 30 s after which `send_sigterm` kills the server.
pub fn with_process(scenario: fn(HostProcess)) {
  scenarios.run(main, autostart: false, () => {
    server = scenarios.start_command("--listen 127.0.0.1:8090 --page-mib 1")
    scenarios.wait_for(1s, () => server.stdout().starts_with("listening on "))
    scenario(server)
  })
}
