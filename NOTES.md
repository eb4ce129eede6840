# Notes

## Open questions
- **What is a service?** SPEC.md doesn't say. Here it's a label with the processes that the user picks by name, by process id or by systemd unit.
- **What does the rest of the machine do if one service stops?** Nobody can know. The forecast supposes that it stays as busy as it was in the last 30 seconds.
- **What is "only a fading memory"?** Both readings are shown: the load from before watching began, and how far each figure is above the number of threads that were active in the last 30 seconds.

## Rules that must always hold
1. The contributions, the unknown load and the signed remainder add up to the machine's displayed load, exactly, in hundredths.
2. Load from before watching began only fades, and is never put down to a service.
3. Each runnable or uninterruptible thread counts once, for one service. A sleeping thread adds nothing.
4. A service's average rises and fades as the kernel's does, and never shows more threads than the service was seen to have.
5. A forecast never goes below zero, and stopping a service never looks worse than leaving it running.
6. Watching changes nothing on the machine, and a process that ends or can't be read doesn't end the watch.
