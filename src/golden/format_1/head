ƒg"è0ÿžD‚·W9ƒ‚-–Åµ ‚ä7¢ëÀÆ×`ë˜‘Õ