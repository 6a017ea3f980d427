
2844770952 3942 12 2 3183
