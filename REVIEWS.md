# Reviews

## 2027-01-08, of 9cf838f

### What was tried

The built page, in Chromium, with mouse and key events, and as a 390 px phone with touch.

- **Files.** 300 random designs, with all 30 mixes of top, bottom and tab, sides from 10 to 400 mm, board from 0.2 to 2 mm, and windows after **Make it fit**. A separate script read their SVG, perforated SVG and DXF, and card. It checked that the outer cut never crosses itself, the window's size and margin, each row of slits and their count, and that the wording has every word, keeps its margin and doesn't overlap. It found nothing wrong. The tiled PDF's joins and the folded fit weren't checked again.
- **The page.** Odd ways to write a length, markup and no-break spaces in wording, six full faces on the largest carton, two tabs, undo, replacing a design and getting it back by its link, a saved design that's cut short, full storage, and leaving a field by pressing something else. Only the last found bugs.

### Bugs, worst first

Each starts from the Soap example, in millimeters.

**1. Small print that's over 600 characters is thrown away, with no message, on going to another face.**

- Input: type or paste 620 characters into the front's Small print. Click the **Back** tab, and then **Front**.
- Right answer: the text is still in its field, with the refusal. README.md says "More than 600 characters are refused, and stay in the field to be shortened." Going on to the next face is the usual way to finish an entry, and it keeps a shorter one.
- What it did: Back showed no message, and the front's field was empty. The same happened on the phone, and the text also went if its refusal had been showing first.
- An edit is lost in the same way. With 588 characters saved on the back, add "Contains almond oil." and click **Front**. The back goes back to the old 588, and nothing says that the warning was dropped.

**2. After a refused entry is corrected, the next click on a setting below it is lost.**

- Input: enter 5 as Width, and press Enter, so that it's refused. Type 70, and click **Glued top** without pressing Enter.
- Right answer: a width of 70 and a glued top. README.md says that an entry counts when you leave its field, and the click was on the tile.
- What it did: the width became 70, the settings moved up, and the top stayed a tuck lid. With Enter before the click, it works.
- It also lost **Heavy card** and **Snap lock**, and often **Hanging tab**, with a mouse and on the phone. Thickness (3, then 0.6) and Size (30, then 9) do it too. So does a click that itself brings up a refusal: type 5 as Width, and click **Glued top**.

**3. The window can't be dragged straight after a length is typed.**

- Input: type 30 as Window width. Without pressing Enter, drag the window up by 30 px with the mouse.
- Right answer: it's 30 mm wide, and it moves up. The hint under those fields says "You can also drag it on the pattern, or pull its corner."
- What it did: it took the width, and ignored the whole drag, so Shift up stayed at -12. The same drag a second time moved it to 0.
- Pulling the corner is ignored too, and typing a Width or a Thickness has the same effect. After typing a heading, small print or Size, the drag works.

### For the owner to decide

These look deliberate, or README.md names them, but each could cost someone a sheet of card.

- **Should the download dialog mention an entry that was refused?** Replace the front's small print with 620 characters, and click **Get the pattern**. The dialog has no notice, and the card has the old wording. A Width of 500 gets no notice either, and the carton is still for 62. The refusal only appears as the dialog opens, dimmed behind it.
- **Should a pasted heading be cut short without a word?** "Lavender & Oatmeal Goat Milk Soap" becomes "Lavender & Oatmeal Goat Milk S", since the field stops at 30.
- **Should an accent that's pasted as its own character be joined to its letter?** "Crème Soap", with "e" and U+0300, looks printable, but leaves the whole front blank. The notice only shows the bare accent and its number.
- **Is one 2 mm bridge enough to hold a flap?** Earrings, with a Longest slit of 25, hangs each dust flap on one, between two 9 mm slits. Nobody has cut one.

## 2027-01-08, of 91b22a9

A second look at the same code, where the review above didn't look. Its three bugs are still open.

### What was tried

The built page, in Chromium, with mouse, key and touch events. The files were really downloaded.

- **The tiled PDF.** 63 designs on all four papers, which came to 768 pages, with all 30 mixes of top, bottom and tab, and the largest carton. A separate script laid the pages out by their rows and columns. They joined to within 0.01 mm, kept off the margins and the footer, had the SVG's whole length of cuts and creases, and were as many as the dialog said.
- **The fit.** In the same designs, the SVG's creases leave room for the product, its gap and the board. Six cartons, from tiny to wide and flat, were looked at part-folded and closed, from in front, behind and below. One card was viewed, and its two pages line up.
- **Keeping a design.** Short and long links with `%`, `+`, `&` and `#` in the wording, the same link twice, damaged links, the Back button, a design saved before there was wording, blocked storage, 130 undos, and Ctrl+Z in a field and in the dialog.
- **The controls.** Arrow keys, typing while the carton folds, dragging while zoomed and to another wall, emoji and invisible characters, five screens from 320 to 1280 px wide, and dark mode. 1,200 random actions brought no panic, and left no field at odds with the saved design.

It found one small bug, and nothing wrong in the files.

### Bugs

**4. An arrow key sticks, if the length that was typed is one step from the saved one.**

- Input: on the Soap example, in millimeters, type 61 as Width. Without pressing Enter, press the Up arrow five times. Then click **Get the pattern**.
- Right answer: a width of 66. Each press adds 1 mm to what's in the field, and typing 70 and doing the same gives 75.
- What it did: the field stayed at 61 through all five presses, while the figures were for 62. The SVG was for 61.
- It's the same with 63 and Down, a Thickness of 0.45 and Up, and a Shift up of -11 and Down.

### For the owner to decide

- **Should wording that's still being typed survive a reload?** Add " Almond." to the front's saved small print, and reload without leaving the field. The addition is gone, with no warning. README.md says that small print only counts when you leave its field, but it may be 600 characters of work.
- **Should dragging the window straight up keep a typed Shift right?** In inches, 1/4 becomes 0.236, and 1/16 becomes 0. A drag snaps both ways to whole millimeters and to the center, whatever the unit.
- **Should a small window on a large carton be easier to move?** With a product of 300 × 100 × 88 mm and a window of 10 × 10, the corner's grip covers the window's middle. Dragging up from there made it 5 mm high, and didn't move it.
