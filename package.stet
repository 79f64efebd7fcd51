stet 56 sha384:658c0ceddce032c2ec93ad0d6c2df790ca35b82e3f3ce2910de0543e517042ed50e513aa28f6096ac7d51be6bb79e9c1

// The sites that the page may load from or send to. It checks each address against this as it runs (stet doc NEEDS, Pages).
limits site
  may connect to self

  // Only the private turn may read a secret, and only the session may ask a game for one.
  only site/src/screens/private_turn may use site/src/session.secret
  only site/src/session may use site/src/rules/game.Game.secret, site/src/rules/game.Game.revealed

  // The saved game has every secret in it, so no screen may read or write the storage itself.
  only site/src/host, site/src/tab_storage, site/src/voice may use Storage
  only site/src/session may use site/src/tab_storage.stet

  // The private turn can pause the game or make a choice, and nothing else.
  only site/src/screens/private_turn may use site/src/session.choose
  only site/src/clock, site/src/screens/announcement, site/src/screens/discussion may use site/src/session.cue, site/src/session.note
  only site/src/screens/setup_screen may use site/src/session.start
  only site/src/screens/reveal may use site/src/session.play_again, site/src/session.leave
  only site/src/parts/top_bar may use site/src/session.abandon

  // Every sound comes from a Narration, which is what the tests listen to.
  only site/src/voice may use site/src/voice.Speaker, Media
  only site/src/parts/top_bar may use site/src/voice.toggle
  nobody may use Sensors, Notifications, Dom.load

ui site/
