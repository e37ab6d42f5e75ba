stet 56 sha384:658c0ceddce032c2ec93ad0d6c2df790ca35b82e3f3ce2910de0543e517042ed50e513aa28f6096ac7d51be6bb79e9c1

// The sites that the page may load from or send to. It checks each address against this as it runs (stet doc NEEDS, Pages).
limits site
  may connect to self
  // A deal's number gives away its secrets, so the page sees a game only as a Sight and a Stage.
  only site/src/rules/session may use site/src/rules/deal.Deal.new
  only site/src/rules/sight, site/src/rules/stage may use site/src/rules/session.stet except site/src/rules/session.Session.is_planning, site/src/rules/session.Session.ring_bell
  only site/src/state may use site/src/rules/stage.stage_of, site/src/rules/sight.sight_of

ui site/
