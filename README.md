# Storage Wait Attribution

A server that collects storage request events from test phones, and shows which background work kept
foreground reads waiting.
