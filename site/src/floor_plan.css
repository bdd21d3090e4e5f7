svg { display: block; width: 100%; user-select: none; touch-action: none }
