.sheet { overflow: hidden; border-radius: 4px; box-shadow: 0 1px 3px rgb(60 40 10 / 0.15), 0 12px 32px rgb(60 40 10 / 0.12); }
