# Notes

## Open questions
- **Should a marker wait for a logger that is offline?** The spec speaks only of distributing
  events, so every destination is a topic and nothing is stored. A marker that's sent while a logger
  is away never reaches it.
- **Should clients sign in?** The spec names no accounts, so `login`, `passcode` and `host` are
  ignored. Anyone who can reach the port may send and subscribe.

## Rules that must always hold
1. A marker's body arrives exactly as it was sent, NULs and all, however the network splits it.
2. Acknowledging a message never settles a message of another subscription, even on the same
   connection and destination.
3. In `client` mode an acknowledgment settles that message and the earlier ones, and no later one.
   In `client-individual` mode it settles only that message.
4. A subscription gets every marker that's sent to its destination while it lasts, in order, and no
   others. It never skips one and carries on.
5. A client that is slow, silent or broken never holds up a roaster or another display, and can't
   make the broker keep an unlimited amount for it.
6. A receipt means that the frame took effect. A frame that's refused has no effect.
