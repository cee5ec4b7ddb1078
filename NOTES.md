# Notes

## Open questions
- **Who is the same player?** SPEC.md has no accounts. Here a player is a name, and its key proves
  it. Someone who joins under a second name gets a fresh rider, with no points and no friends.
  Stopping that would take real sign-up.
- **Is time away a rest?** Here it isn't. A rider who leaves is frozen, however long for, since
  otherwise reconnecting would restore strength.

## Rules that must always hold
1. I only get shelter from riders who are really upwind of me, and close.
2. Every joule of shelter that anyone receives is credited to the riders who gave it.
3. A computer rider judges me only by riding that it saw.
4. Reconnecting never gives me back strength, even if the server restarted in between.
5. Nobody rides harder than their remaining strength can pay for.
6. A sprint goes to whoever reached the line first.
7. Nobody else can ride under my name.
