# Notes

## Open questions
- **Where does a ticket end up if it follows a move and is closed later?** SPEC.md says that closed tickets stay with the company that raised them, and also that open ones may follow. Here a ticket stays for good with the company that has it when it's closed, since sending it back would show the old company the new one's work. It always records which company raised it.
- **Which open tickets follow?** SPEC.md leaves that to the service. Here they all do in an acquisition. In a spin-off, only those of people who have support at the new company do. The agent can hold any back.
- **What is it to have support?** Here it's to be a named contact of a company whose contract is in force. Other members have none.
- **Who gets the free places in a move?** Here it's former named contacts first, and then the other people who move, until the places run out. So a move can use up places that the company was saving. The preview shows that.

## What must always hold
1. I belong to the company with the most specific verified domain for my address, unless an agent has placed me by hand.
2. No company can claim a public email domain, or get its users by claiming a name above or below it.
3. A closed ticket never changes company, and a company never sees a ticket that another one has.
4. A company never has more named contacts than its contract allows, and they're all its own people.
5. A preview changes nothing. A move happens all at once or not at all, and if I send the preview's fingerprint with it, it does just what the preview showed.
6. Someone who leaves a company stops being its administrator at that moment.
