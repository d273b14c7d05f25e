stet 55 sha384:26ddffcae810c9e652173bd82c143449b901fbec22662ef3d37be99e9c436ea6b13803723d2f2c6d0cbd96cded67af8a

// All that this program may access. If its code needs more, stet check says what to add.
limits src/main.stet
  may read args

  // "Steps run" is checked against the workers' machines, so nothing else may run the program
  // for a report. Scribes and testers only run it for --suggest, which prints no count of steps.
  only src/rig may use src/machine.Machine.new
  only src/jobs, src/scribe, src/tester may use src/rig.Rig.new
  only src/sieve may use src/scribe.Scribe.new, src/tester.Tester.new
  only src/suggestions, src/trimming may use src/sieve.Sieve.new, src/sieve.Subject.scribe
  only src/suggestions, src/trimming may use src/sieve.Subject.last_catchers
  only src/suggestions may use src/trimming.trimmed
  only src/main may use src/suggestions.find
  only src/audit may use src/solo.stet
  only src/main may use src/audit.check, src/audit.check_suggestions
