# Reviews

## 2027-01-08, at b2dd1ea

**No bug found.** I read the program, and drove the built page in Chromium.

- **Rules.** On 14 random catalogs, 1,680 quote lines had the same lists, other ways and totals as a separate model written from README.md. A random price list on each gave the right cents and losses, named as many quote lines as it took off, and went back with one Undo.
- **Odd input.** Prices at and past each limit, unusual spaces, quantities around 2^53 and 2^63, and numbers and codes with `/ % # & ?` or spaces. Near misses with Enter. Files that were cut short, had a part twice, or held quotes.
- **Saved work.** Double clicks, two tabs, a frozen tab, storage that was really full, and a saved catalog that was cut short and then restored.
- **Size and layout.** With 2,000 parts and 25 machines, no screen or change took over 4 s, though a link's note lags by up to 0.2 s a key. Chains of 500 and 701 entries, and 1,500 rival links. No number in a quote split at widths from 320 to 1,080 px, on screen or under the print styles.

I didn't try another browser, or a real printout's page breaks.

### For the owner to decide

I saw each of these. README.md or a ticket allows it, but it could hurt someone. The worst come first.

1. **Two parts can share one adapter, with no warning.** X needs one A to take Y1, and one A to take Y2. A set from X of Y1, Y2 and one A is offered with just that A. If each needs its own, the customer is one short. Should it say "Check the fit"?
2. **Undo on a quote's screen changes the catalog.** Apply `12-0451 17`, open a quote, remove a line and press Undo. The line stays gone, and the price list is taken back. The notice only says "Undid the last change". Should it say which?
3. **A sign that stands apart from a price is dropped,** as if it were the number's punctuation. `73-4410 -$ 5.00` gives $5.00, `62-0451 £ 20.00` gives $20.00, and `90-0820 ¢ 70` gives $70.00. The preview shows those prices, but doesn't flag them. `68-5525 € 3` is skipped. Should they all be?
4. **A price list's row can reach another part.** With AB-100 and AB-100-2 in the catalog, the row `AB 100 2`, whose price is missing, makes AB-100 cost $2.00. And `M1.5 9.00` prices M15.
5. **A correction that can't be read loses to the row that it corrects.** `12-0451 17` and then `12-0451 18,50` gives $17.00. The second row is named as skipped.
6. **Deleting a machine takes one click, and a reload makes it final.** The GT-12's manual goes, and its own link from 45-0310 is left for no machine. Escape likewise drops a half-entered manual without asking.
7. **A machine's newest part can go with no tick.** The manual has OLD, which NEW replaces one way, and both are on sale. `NEW NLA` gets the green "No number in any manual would lose its answer". Only a small gray line says that NEW, which customers may have fitted, has no answer.
8. **Two One way links in a row don't forbid the way back.** With A to B and B to C One way, and C Both ways with A, a discontinued C gets A with no warning. B is refused it.
