import server/scenarios { run_command }

test "he answers each line until he's told to quit, or the input ends" with scenarios {
  scenarios.run(main, autostart: false, () => {
    run = run_command("", input: "help\nanimals\r\nmorals\nthose who lie go hungry\nquit\nhelp\n")
    expect run.exit_code == 0 and run.stderr == ""
    expect run.stdout.starts_with("FABLES MADE TO ORDER\n")
      and run.stdout.ends_with("Good night.\n\n")
    expect run.stdout.lines().all(line => line.size <= 78)

    expect run_command("", input: "sing").stdout.contains("I didn't follow that.")
    expect run_command("--loud").exit_code == 2
  })
}
