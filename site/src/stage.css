.stage {
  position: absolute;
  width: 100%;
  height: 100%;
  user-select: none;
  touch-action: manipulation;
  -webkit-tap-highlight-color: transparent;
}
