# Successor

Successor is a spare part catalog. A customer quotes a part number from an old manual, and the page follows it through replacements, sets and adapters to what they can order for their machine today. It also quotes whole repairs. Editors keep the parts, the machines and the links between parts, and see what a change would cost each machine before they make it.

It's a web page with no server, written in Stet, and it keeps its data in the browser. Stet's pages are experimental, and this one has only been tried in Chromium.

## Start it and look a number up

You need Stet, and Node 22.15 or later. Run this in the project's folder:

    stet run --watch

Open http://127.0.0.1:8080, which starts with a sample catalog of made-up garden machines. Choose the GT-12 under Machine, type `41-2207` under Part number, and press Enter. That spindle is discontinued, so the page gives five parts to order in its place, with the chain of links that led there. "Copy the list" gives this:

    For 1 × 41-2207 on the GT-12:
    1 × 73-4410 Four-bolt housing, $38.90
    1 × 73-4419 Deck adapter plate, $14.20 (Needed to make it fit: 1 of 1)
    4 × 90-0820 Flange bolt, M8, $2.60 (Needed to make it fit: 4 of 4)
    1 × 58-1152 Spindle shaft, $24.50
    2 × 20-6204 Sealed bearing, $17.50
    Total $97.70

Click the RM-30 to see the same number get another list.

## What is proved, and what is only tested

The proofs cover what the page works out, for every catalog, unless the browser runs out of memory or stack. **All that it then draws, copies or prints is only tested,** and so is the figure of every total. The rules below explain the terms.

### Proved

- **Every list that's offered is sound.** Its parts are on sale, its quantities are exact, and each With adapter link brings its adapter. Each link applies to the machine, and only a Both ways link is followed in reverse. No chain comes back to its own number, and no two ways have the same list.
- **The stricter link wins.** No chain has a link that's ruled out. No run of swaps, however long, reverses a One way link or drops a required adapter. Any other way round such a link is found, and the mark "Check the fit" is due just when there is one.
- **No answer is missed.** The search ends, and only says that a number has no answer if no sound chain serves it. Its own answer comes first, and each of the number's links that begins a sound chain gives a way. A list is only left out if the chain that the search picked for it is too large to list.
- **A total is complete** just when each of its parts has a price and no line of its quote is left off.
- **No machine loses an answer unseen to a batch or a price list.** The losses and machines that are worked out are exactly the real ones, and the change is refused unless the editor accepted them all. An accepted batch only takes its own parts off sale. Every loss that opening a file would cause in today's manuals is found too, even on a machine that the file lacks.
- **Saving a part, a link or a machine never takes a part off sale,** and a part that a link or a manual has is never deleted.
- **A link's form finds each number in a manual whose first list would change,** and gives the lists that Look up shows first. That leaves out a number whose own answer is too large to list both before and after, where a change in its other ways is only tested.
- **A price list does just what its rows say.** A price has exactly its word's digits, with the point in the same place. A number is only taken for a part whose own is the same, apart from case and punctuation. The skipped rows are exactly those that couldn't be read as a part and an offer, or that disagree with one that could. Each other row gives its part just that price, or takes it off sale at its last one. Nothing else changes, and the preview has exactly the parts that do. The list is made whole if its losses were accepted and its parts are still as they were shown, and is otherwise refused whole.
- **A quote's order is exactly the sum of the lines on it,** and every other line is listed as left off. A line is on it just when its machine exists and Look up offers its list for its number and quantity. It adds exactly that list times its quantity. "Today's best" is the way that Look up shows first. The lines that a preview finds are exactly those that are on an order now and wouldn't be.
- **An edit of a quote changes only what it's about.** It changes no other quote, takes nothing from other lines, and adds no list but those that it brings. A new name or machine changes no line. Lines that are added to a quote are added exactly, however they join.

### Checked, but not proved

The compiler checks that only five functions save anything. They change the catalog, undo, redo, change a quote, and replace quotes that can't be read.

The page checks each form and file, and the saved catalog and quotes, as it reads them. It also checks on every call that what Spare leaves in a batch costs no manual an answer, and that the search along a run of swaps may stop where it does. If either of those two failed, it would report an error in place of a wrong result.

### Only tested

- **The screens are only tested,** as is that their controls pass the right machine, quantity and accepted losses to the rules. That includes each "No price", each mark and the words of each warning. It also includes finding a mistyped number, what Enter adds, the reasons for a dead end and the map. Printouts are read back at A4's width, but the print dialog and page breaks aren't tested.
- **Saving is only tested.** That covers failed saves, two tabs, text that can't be read, Undo and its question. It also covers that a form saves what was entered, that the checks refuse what they should and accept a fair edit, and that the catalog reads back after any edits.
- **Some results are compared with a slow search of every chain,** on generated catalogs. They are which chain wins, the other ways, a quote's order, the orders and later numbers that a batch's preview names, the numbers that a machine never had, and that a link's form names no order that stays the same. Tests also check that a chain of over 500 entries is refused, and that a part is only spared if a machine needs it.
- **Reading a price list's text is only tested.** That covers splitting it into rows and words, giving each row its own part and price, which words count as a price or as `NLA`, signs, and the reason for each skipped row. It also covers what counts as case and punctuation, that a part is always found, and that the preview finds the same losses as applying the list does.
- **The rest of a quote is only tested.** That covers reading its rows, finding a line's part, the list that a row, a pick or "Add to quote" gives, and that a new quote starts with that line. It also covers what becomes of the line that you edit, why a line is left off, the order of the parts, the counts of adapters and the warnings.
- **Speed is timed by two scripts.** Spare has to take about as long as a preview, with 2,000 parts, 25 machines and a batch of 200. With 10,000 parts and 100 machines, a link's note has to type about as quickly as a part's name, and its form be about as quick as a batch's preview.

## The rules

A rule that's marked **Always** must hold whatever else changes. A **Limit** is something that the page doesn't do or doesn't warn of.

### Parts, machines and links

A link leads from an old part to what replaces it. It works one way, works both ways, splits the part into a set or needs an adapter, and it can be limited to some machines. A machine's manual lists its original numbers.

- Case and punctuation don't tell numbers apart, so 41-2207 and 412207 can't both exist, and nor can M15 and M1.5. A file or a saved catalog that has both Ö1 and ö1 still opens, but a form won't add the second.
- A number or a model code can't be changed, and a part can only be deleted when no link or manual has it.
- **Limit:** Deleting a machine doesn't ask, and leaves a link that was only for it with no machine. Undo brings it back, but not after a reload.
- **Limit:** Under Parts, a new search drops the ticks, and a number is only found with its punctuation.

### Looking a number up

Type a number, or click one in the machine's manual. You get a list to copy or print, its chain, and a map of the links that weren't taken. If there's no answer, the page says why.

- **Always:** A one-way replacement is never offered in reverse.
- **Always:** Quantities multiply exactly through sets, and a required adapter is never omitted. An adapter that's discontinued is followed like any other part.
- **Always:** A chain applies to a machine only if every link in it does.
- A part that's on sale is its own answer. Otherwise the chain whose longest branch is shortest wins, and then the earliest link.
- The number's other links are offered beside its answer, if they lead to an order without coming back to it. Ways that have the same list are shown once, by the chain that wins among them. The *first list* is the one that's shown first.
- A list is *too large to list* if its chain has over 500 entries, or its quantities add up to more than 64 bits can hold. Such a way is left out, but still counts as an answer.
- A number that a machine never had still gets its answer, with a warning to check that it fits. That includes one which its manual only leads to by a link that's ruled out.
- "Not listed" tiles are folded away when there are more than five, except the chosen machine's.
- The map's key says "Not for" a machine of a link that's for other machines, and of all that lies beyond one. Any other link that's ruled out, or lies beyond one that is, has a key of its own.
- A printout has the machine, the list with its adapters, the total, the chain and any warnings. Past 15 links, a chain is drawn as a flat list.
- **Limit:** An adapter that comes in a set isn't marked "Needed to make it fit", so a customer may leave it out.
- **Limit:** A page break can split a row of a printed order.
- **Limit:** A number with very many rival links, such as 1,500, is slow.

### When links disagree

The stricter link wins on the machines that both apply to, whichever was entered first. Both stay in the catalog. A dead end names the stricter one, and the map marks the other as ruled out. A *swap* gives one piece for one: a One way link, a Both ways link, or a set of a single piece.

- **Always:** No link or run of swaps, however long, swaps a part back against a One way link, or gives it without an adapter that it needs. Any other way round such a link comes with a warning.
- A With adapter link from X to Y rules out any One way or Both ways link from X to Y. It rules out a set from X that has Y too, unless the set has enough of that adapter for every Y. If there are several such links, any one of their adapters will do, but not a mixture. A With adapter link is never ruled out itself.
- A One way link from X to Y rules out any swap from Y to X. It does that even if it's ruled out itself, so two opposite One way links rule each other out.
- A swap from X is also ruled out if further swaps lead on from it to a part that X may not take by a straight swap, whether that part is on sale or not. Those further swaps go only through discontinued parts, and never back through X. Each applies to the machine, and isn't ruled out by the two rules above.
- Only that first swap is ruled out, but wherever X comes in a chain. The parts in between keep their own answers. Previews and Spare go by the same rule, so discontinuing a part in between can cost a machine its answer.
- A way round through a larger set or a With adapter link stays on offer, since the extra pieces may be what makes it fit. Its list gets the warning when its chain leads from X to Y, by one link or many, and on that machine:
  - a One way link leads from Y to X; or
  - a With adapter link leads from X to Y, and the chain below that X hasn't enough of any one such adapter for every Y there. A part counts even if it's replaced further down, but not if it's on another branch.
- The warning names both parts, and any adapters. It's on the screen, in the copied list and on the printout, for whichever way is chosen, and changes no answer or ranking. Wherever such a list is given in one line, it's marked "Check the fit".
- **Limit:** Each new part in a set is checked by itself. So two parts that need the same adapter may share one, with no warning.
- **Limit:** Ruling out a first swap can turn away a sound way that begins with it. Say that A leads to B, B leads to both C and E, and A needs an adapter to take C. Once B is discontinued, A no longer gets E. A straight link from A to E mends that.
- **Limit:** Two One way links in a row don't forbid the way back. If they lead from A to B to C, a Both ways link between C and A still gives A for a discontinued C.

### Prices and totals

- Prices are in dollars, from 0 to 999,999,999.99. A file may leave one out. The page can't tell free from unpriced, so $0.00 counts as no price, and no part can be quoted as free.
- A part with no price stays on its list or order, with its quantity, and says "No price". It says so under Parts and in a price list's preview too. That changes no answer or ranking.
- **Always:** Every total that has such a part is marked incomplete, wherever it's shown, copied or printed. That includes one-line lists and the list of quotes.

### Quotes

A quote has a name, one machine and its lines. A line is a quoted number, a quantity and the list that it was given. Press "Add to quote" beside a list, or type or paste rows into the quote, which is the only way to add a number that has no list.

- **Always:** The order is exactly the sum of the lines on it, each a list that Look up offers today for that machine.
- **Always:** No line changes its parts without your say, or is left off without being named.
- A row is a number, or a quantity and a number, as in `3 x 41-2207`, with x or × between spaces. The quantity is plain digits, and 1 or more. A row that's wholly a catalog number, however it's punctuated, is that part. Each gets its first list. Blank rows are skipped, and any other row stays as an unknown line, and is never taken for a near miss.
- The same number with the same list joins its line, also when a way is picked or updated. Lists are compared for one of the number, so a new quantity keeps the way. A change that would make a line's quantity too large for 64 bits is refused whole.
- The order has each part once, in order of first appearance, at today's prices. Lines never share an adapter, and each part says how many of it are "Needed to make it fit". Each warning to check the fit names its line.
- A line is on the order while its list is among the ways for its number on the quote's machine, even if it's no longer the best.
- Otherwise it's *out of date*, if the number has an answer. So is a line that had no answer, or was unknown, and now has one. It shows its old list beside today's best, and is left off until a way is picked. "Update all" gives each such line its best way.
- A line *can't be supplied* if it's unknown, has no answer or is too large to list, or if the machine has been deleted. A line whose own list is too large at its quantity isn't out of date, so "Update all" leaves it alone.
- A line that's left off keeps its list, and comes back by itself when that's offered again. Meanwhile the total is marked incomplete, in the list of quotes too. Changing the machine goes by the same rules.
- The previews of a batch, a price list and a link's form name each quote and line that would come off an order. That needs no tick, and Spare ignores it. A quote never blocks an edit of the catalog.
- A part number stays whole in a quote's lists and notes, on the screen and on paper, unless it's too long for a line. Copied text has nothing added for that.
- Deleting a quote asks first, and removing a line doesn't.
- **Limit:** A quote knows its machine by its code, so it goes with any new machine that has a deleted one's code.
- **Limit:** A pasted column of quantities can join the number. `2`, a tab and `12-0451` is one 212-0451, if the catalog has that.
- **Limit:** Each line takes a search. With 2,000 parts, a quote of 200 lines opens in under 2 s, and 100 quotes of 10 lines add about 1.2 s to a batch's preview. Lines whose chains are too long to list are far slower, in the list of quotes too.

### A link's form

- **Always:** For saving and for deleting, the form names each number in a manual whose first list would change, with its machine and both lists. Gaining or losing an answer is a change too. The same parts by another chain aren't, and nor is a list that's too large to show both before and after.
- An account of more than eight orders or lines is folded behind its count. None of it needs a tick or blocks the edit.
- **Limit:** A tab that missed another's save shows the account for the catalog that it knows, and still saves.
- **Limit:** The form searches every manual when it's opened, and at each change to its parts, kind or machines, but not to its note. With 10,000 parts and 100 machines that takes about 1.5 s, and unfolding 40,000 orders about 12 s. A number that has several links, and whose own answer is too large to list, may add a search of its own.

### Discontinuing a batch

Pick parts, paste a list, or tick them under Parts.

- **Always:** Before anything changes, the preview shows the machines that would be left without an answer. A machine is left so when any number in its manual loses its last one. The editor has to spare the parts that are needed, or accept the loss with a tick.
- The preview also shows the orders that would change, and the later numbers, outside a manual, that would lose their answers. Those need no tick, and nor does an answer that becomes too large to list. Like Machines, it goes by each number's own answer, even where that's too large to list and Look up shows another way.
- Spare goes through the batch in order, and leaves in it each part that can go along with those before it.
- **Limit:** A machine's newest part can go off sale with no tick, if the older number in its manual is still on sale.

### Typing numbers into a batch or a manual

- **Always:** Typing a whole number never adds a near miss, such as one wrong digit or an O for a 0. That takes a click or the arrow keys.
- Enter treats a whole number as a paste does: that very part is added, or it's named as left out. On a name, or on a piece of a number that isn't itself in the catalog, it adds the first match. In an empty field it adds nothing.
- Leaving the field enters what's in it, as a paste does. The Discontinue button is the exception, and only takes the parts that are already in the batch.
- **Limit:** A number may have a semicolon, but a pasted list splits it there.
- **Limit:** The warning about a number that was left out disappears at the next entry, and the field's status for screen readers may call that number added.
- **Limit:** A batch calls a mistyped number "not on sale", as it does one that's discontinued. So the part that was meant can stay on sale unnoticed.

### A supplier's price list

"Paste prices", under Parts, takes a whole list.

- **Always:** Each new price is exactly the one that was pasted, to the cent.
- **Always:** A part that's only in skipped rows, or in none, doesn't change. Nor does any name, link or manual.
- **Always:** No price is taken from a row that has a sign anywhere between its price and its number's last letter or digit, as in `90-0820 ¢ 70`. The signs are a plus, a minus or dash, a percent sign, and any currency sign but `$`, so a dash that's meant as a separator is refused too. A sign that ends the catalog's own number doesn't count, if it's written as the catalog has it: `K7+ 9.00` prices K7+, and `K7 + 9.00` is skipped.
- A row is a number and then its price, with spaces or a tab between. The last word is the price, and the rest is the number, however it's punctuated. Blank rows are ignored.
- A price has at most two decimals. It may have a `$` in front, and commas between all of its thousands. `.70` and `17.` are read as the part form reads them. `24,50`, `0,500`, `8.750` and `+1` can't be read.
- `NLA`, in capitals or not, takes a part off sale, and leaves its last price. It may follow a dash. It does nothing to a part that's already discontinued. Such a part takes a new price, and stays discontinued.
- A row is skipped if its number isn't in the catalog or its price can't be read. It never makes a new part, or is taken for a near miss. A signed row's price "can't be read" even if its number is unknown too.
- If rows for one part disagree, they're all skipped. `NLA` disagrees with any price, even for a discontinued part.
- The preview has each part that would change, with its old price and what it gets, and each skipped row, with the reason. If nothing would change, there's nothing to apply.
- The parts that would go off sale are a batch, and get a batch's preview and tick, at the list's prices. Only the machines that are affected are shown. There's no Spare, so to keep a part on sale, take its row out.
- The whole list is one change, so one Undo takes it back, and all of it is refused if another tab has just changed a part that it would change.
- **Limit:** A row whose price can't be read disagrees with nothing, so a bad correction loses to the row that it corrects. `12-0451 17` and then `12-0451 18,50` gives $17.00, and the second is only named as skipped.
- **Limit:** A row can reach another part, since punctuation doesn't count. `AB 100 2`, which is AB-100-2 with no price, makes AB-100 cost $2.00.
- **Limit:** The preview draws every row. With 2,000 parts and 25 machines, 500 prices take about 0.3 s, or 3 s if some say `NLA`. A list of 10,000 rows takes about 5 s.

### Undo

- Undo and Redo only ever change the catalog, and their notices name the change. Undo goes back 50 changes, until the page is reloaded or another tab saves the catalog.
- If this tab's latest change was to a quote, Undo asks first, on any screen. It says that it won't touch the quote, and names the change that it would take back. After Cancel it asks again, until the catalog is changed, which an Undo or a Redo does too. A change that's refused, or that leaves everything as it was, doesn't count. Redo never asks.

### Saving and files

- The catalog and the quotes are kept only in this browser, apart from each other. Anyone who opens the page can edit their own copy.
- File downloads the catalog, opens another, starts an empty one or restores the sample. The file has no quotes. If opening one would cost a machine an answer, there's a warning and no tick.
- A change to something that another tab has just changed is refused.
- If the browser has no room for a change, the tab keeps it, and warns until it's saved or lost. Download has a change to the catalog meanwhile.
- **Always:** Saved text that can't be read may be the only copy, so no edit is saved over it. The page warns, lets it be downloaded as it is, and only replaces it after another warning. Undo can't take that back, but if the browser has room, the last text that was replaced can still be downloaded.
- While the catalog can't be read, a new tab shows the sample, and one that was open keeps the last catalog that it could read. No quote can be changed either, since it would get its lists from the wrong catalog. The catalog is replaced under File.
- While the quotes can't be read, the catalog can still be edited. They're given up under Quotes.
- **Limit:** Unfinished work isn't kept. A reload empties the batch, a pasted price list and any rows that haven't been added, and Escape closes a half-filled form without asking.

## The code

    stet prove              # proves the claims
    stet test --scripts     # runs the tests, some of which need Chromium, and times Spare and the forms
    stet release            # writes site/dist, for a host that answers every path with index.html

site/src/rules has the rules, with no state or views. Read each row's files in order.

| Subject | Files in site/src/rules | The proofs go as far as |
|-|-|-|
| Looking a number up | links, promises, conflicts, runs, guide, chain, order, ways | `all_orders`, `list_total` |
| Warnings to check the fit | cautions, short_answer | `links_gone_round`, `short_order` |
| Previews | impact, review, sparing, list_changes | `losses`, `stranded`, `list_changes` |
| Price lists | offers, signs, price_rows, price_list, price_updates | `read_offer`, `exact_parts`, `does_what_its_rows_say` |
| Edits of the catalog | checks, changes | `changed` |
| Quotes | quote, supply, tally, rows, quote_edits, quote_book | `tally`, `Tally.total`, `taken_off`, `changed_book` |

[promises.stet](site/src/rules/promises.stet) says what makes a chain sound, sizes.stet when one has to be listed, and plain.tests has the search of every chain. They look like copies of the code, but they check it, so keep them apart from it. The longer lemmas are in rules/proofs.

In site/src, store.stet saves the catalog and quote_store.stet the quotes, and they share notices.stet and rescue.stet. Undo is in history.stet and undo.stet, and the batch in batch.stet. screens/, forms/ and views/ draw the page, and views/one_line.stet words every list that's given in one line. The page's tests share their steps in steps.tests and quote_steps.tests.

The page uses Stet's look, icons, data_table, combobox, dialog, toasts, uploads, zoomable and undo. It leaves out these parts:

- tree_view doesn't draw the chain. It's for opening and selecting rows, and a chain has to show whole, on paper too, with each link's words between its parts.
- data_table doesn't draw the list to order, a quote's lines, or the lines in a batch's preview or a link's form. Paging or filtering those could hide an adapter, a loss or a line that's left off. A price list's two tables use it, with all their rows on one page.
- tabs doesn't choose the machine. The tiles wrap into a grid, and on a part's screen none may be chosen yet.
