[has promise, has chain]: jail_wedding. Ball and Chain. They get life. Neither of them appeals.
[has dog, has cat]: menagerie. Full House. There's no room left on the sofa. Pip doesn't mind.
[has bandages]: mummy. Exhibit A. Pip is on show daily, from nine to five.
[has crown]: king. King Pip. If the hat fits, you get the country.
[has promise]: wedding. Wedding Bells. And they read happily ever after.
[has chain]: jail. Doing Time. Thirty days, for carrying a bag.
[has cold]: sickbed. Sick in Bed. A week in bed, with nothing to read but comics.
[has idea]: moon. Eureka!. By supper, his bright idea has reached the moon.
[has fame]: stardom. Top Billing. Sold out for a year. Pip still only knows one tune.
[has medal]: statue. Town Hero. The town puts up a statue. The pigeons are thrilled.
[has loot]: island. Filthy Rich. Crime doesn't pay, but it does give presents.
[has balloon, has umbrella]: flight. Up and Away. Pip was last seen heading south.
[lacks door_key]: locked_out. Locked Out. Home at last. Now, where did he put that key?
[]: home. Home for Tea. How was your day? Oh, nothing special.
