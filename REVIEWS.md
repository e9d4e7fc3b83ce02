# Reviews

## 2027-01-08, at b2dd1ea

**No bug found.** I read the program, and drove the built page in Chromium.

- **Rules.** On 14 random catalogs, 1,680 quote lines had the same lists, other ways and totals as a separate model written from README.md. A random price list on each gave the right cents and losses, named as many quote lines as it took off, and went back with one Undo.
- **Odd input.** Prices at and past each limit, unusual spaces, quantities around 2^53 and 2^63, and numbers and codes with `/ % # & ?` or spaces. Near misses with Enter. Files that were cut short, had a part twice, or held quotes.
- **Saved work.** Double clicks, two tabs, a frozen tab, storage that was really full, and a saved catalog that was cut short and then restored.
- **Size and layout.** With 2,000 parts and 25 machines, no screen or change took over 4 s, though a link's note lags by up to 0.2 s a key. Chains of 500 and 701 entries, and 1,500 rival links. No number in a quote split at widths from 320 to 1,080 px, on screen or under the print styles.

I didn't try another browser, or a real printout's page breaks.

### For the owner to decide

I saw each of these. README.md or a ticket allows it, but it could hurt someone. The worst come first.

1. **Two parts can share one adapter, with no warning.** X needs one A to take Y1, and one A to take Y2. A set from X of Y1, Y2 and one A is offered with just that A. If each needs its own, the customer is one short. Should it say "Check the fit"?
2. **Undo on a quote's screen changes the catalog.** Apply `12-0451 17`, open a quote, remove a line and press Undo. The line stays gone, and the price list is taken back. The notice only says "Undid the last change". Should it say which?
3. **A sign that stands apart from a price is dropped,** as if it were the number's punctuation. `73-4410 -$ 5.00` gives $5.00, `62-0451 £ 20.00` gives $20.00, and `90-0820 ¢ 70` gives $70.00. The preview shows those prices, but doesn't flag them. `68-5525 € 3` is skipped. Should they all be?
4. **A price list's row can reach another part.** With AB-100 and AB-100-2 in the catalog, the row `AB 100 2`, whose price is missing, makes AB-100 cost $2.00. And `M1.5 9.00` prices M15.
5. **A correction that can't be read loses to the row that it corrects.** `12-0451 17` and then `12-0451 18,50` gives $17.00. The second row is named as skipped.
6. **Deleting a machine takes one click, and a reload makes it final.** The GT-12's manual goes, and its own link from 45-0310 is left for no machine. Escape likewise drops a half-entered manual without asking.
7. **A machine's newest part can go with no tick.** The manual has OLD, which NEW replaces one way, and both are on sale. `NEW NLA` gets the green "No number in any manual would lose its answer". Only a small gray line says that NEW, which customers may have fitted, has no answer.
8. **Two One way links in a row don't forbid the way back.** With A to B and B to C One way, and C Both ways with A, a discontinued C gets A with no warning. B is refused it.

## 2027-01-08, second review, at 7eda073

**No bug found.** I read the program, and drove the built page in Chromium where the first review hadn't.

- **The link form, batches and Undo.** On 12 random catalogs, I added or edited 104 links through the form, changing their kinds and removing rows of sets. Each was saved as entered. What the form said would gain or lose an answer, the losses of 95 batches, and Spare's choices all matched a separate model written from README.md. Undo and Redo went through each history exactly.
- **Fields.** Bad quantities and prices in the forms and in a quote. Lists pasted into a batch with tabs, quotes, names and odd blank rows. A near miss in the link form. A held key, and Back with a form open.
- **Text and files.** Numbers and codes such as `__proto__`, `007`, `79//1`, an emoji, half of one, and a NUL, each saved, reloaded and opened by its address. Files with a byte order mark, in other encodings, and with null, repeated or misspelled fields.
- **The browser.** Plain HTTP on a named host, storage that's blocked, Back to a cached page after another tab's change, and the screens at 360 px. Real PDFs of a quote of 44 lines, and of a part in dark mode.
- **Size.** With 10,000 parts and 100 machines, a lookup took under 1 s, and the preview of a batch of 1,000, Spare and discontinuing each took 10 to 12 s. But see 9 below.

I didn't try another browser, a touch screen or a screen reader.

### For the owner to decide

I saw each of these, and no rule forbids it. The worst come first, and the numbers go on from the first review's.

9. **In a large catalog, typing a link's note stalls the tab.** Take P0 to P9999, with each of the first 5,000 discontinued and replaced One way by the one 5,000 on, and 100 machines of 400 numbers. Edit a link, and type a note at five keys a second. 61 characters took 74 s to appear, and 120 took 88 s. Pasting them takes about 1 s, and with 2,000 parts and 25 machines the form keeps up. How large will the catalog get? At that size I'd call this a bug.
10. **A link's form is silent when an order changes but keeps an answer.** Add a One way link from 27-3390 to 71-9000. Neither the form nor the table of links says that it's ruled out. Then delete the With adapter link between them. There's no warning, and 27-3390 now gets 71-9000 without its adapter. Nor does the form name quotes: making 12-0448's set 3 belts takes a quote's line off its order. Should it show what a batch's preview does?
11. **A part with no price is quoted as free.** Open a file that leaves out 58-1152's `cents`. A GT-12 quote for 41-2207 comes to $73.20 in place of $97.70, and isn't marked incomplete. Putting 52-7740 back on sale likewise lists it at $0.00.
12. **The warning about a number that was left out goes with the next entry.** In the GT-12's manual, enter `77-0903` and then `24-1100`, and save. Nothing says any longer that the first was left out. The field's hidden status, for screen readers, even says "Added: 77-0903".
13. **A mistyped number in a batch is called "not on sale".** Pasting `12-O451` (with a letter O) and `20-6203` gives both that reason. An editor could think that the belt is already discontinued, though it stays on sale.
14. **A column of quantities can join the number.** With a part 212-0451 in the catalog, a quote's row of `2`, a tab and `12-0451` orders one 212-0451. It's only flagged if the machine never had that part.
15. **Under Parts, a new search drops the ticks.** Tick 12-0451, search for `tine`, tick 77-0901 and press "Discontinue selected". The batch has only 77-0901. That search also finds nothing for `120451`, which Look up accepts.
16. **An adapter that comes in a set isn't marked.** Put a set from 27-3390 of 71-9000 and 71-9012 ahead of the With adapter link, in a file. The list is right, but nothing says that 71-9012 is "Needed to make it fit", so a customer may leave it out.
17. **A page break can split a row of a printed order.** One sheet ended with `1 × 49-2210`, and the next began with its name, just above another part's number.
