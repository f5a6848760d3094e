stet 55 sha384:26ddffcae810c9e652173bd82c143449b901fbec22662ef3d37be99e9c436ea6b13803723d2f2c6d0cbd96cded67af8a

// All that this program may access. If its code needs more, stet check says what to add.
limits src/main.stet
  may listen on ($HOST or 127.0.0.1):($PORT or 8080)
  may connect to $DATABASE_URL

  // One file says which rows a statement can reach. Plain SQL can reach any (stet doc POSTGRES).
  only src/access may use server/tables
  only src/assignments, src/grading may use src/access.known_answers_for_testing
  only src/volunteers may use src/access.merges
  only src/past_work may use src/access.tests_of, src/access.tests_of_kept_account
  only src/casting may use src/access.classifications_to_import, src/access.tests_to_import
  nobody may use db.unchecked

  // A change that waited for a lock inside its transaction would stop the volunteers from voting.
  nobody may use verbs.Verbs.change, verbs.Verbs.change_after, verbs.Verbs.change_then
