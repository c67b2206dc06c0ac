# Notes

## Open questions
The spec is a short brief. These are the answers taken for now.

1. **How is a relay language measured?** When a revision arrives, the translation that it works from
   hasn't been revised yet, so there is no text to compare. It is priced on the source's changes,
   scaled by an agreed length ratio, and it waits for the language that it works from.
2. **What is the agreed fee?** The spec supplies rates and no fees, so it is the old version's words
   at the translator's rate. A second revision is priced as a job of its own, from the version before
   it, and knows nothing of the discounts that the first one gave.
3. **What about a passage that is half done?** The words done are paid and the rest are credited. If
   it was edited, only the share that was done earns a discount.
4. **Can several translators share a language?** No: each language has one translator and one order.

## Rules that must always hold
1. I am paid for every word that I have translated, even if its passage is deleted.
2. The institution doesn't pay for deleted text that nobody started.
3. A passage that merely moved, or was renumbered, costs nothing extra and takes no extra time.
4. Every word of the new version is in exactly one pricing band.
5. I get a discounted rate only for text that is like something that I have already translated.
6. My deadline never comes forward, and if I work from another translation, I get all of its delay
   as well as my own extra time.
