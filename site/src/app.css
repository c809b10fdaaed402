.stage { height: 100dvh; }
