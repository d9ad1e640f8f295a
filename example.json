{
  "steps": [
    {
      "name": "scratch",
      "prints": ["DIR"],
      "setup": "DIR=/tmp/demo-$UNWIND_RUN; echo DIR=$DIR; mkdir $DIR",
      "undo": "if [ -n \"${DIR-}\" ]; then rm -rf \"$DIR\"; fi"
    },
    {
      "name": "data",
      "needs": ["scratch"],
      "setup": "echo hello > \"$DIR/data\"",
      "undo": "rm -f \"$DIR/data\"",
      "timeout": 30
    }
  ],
  "test": "grep hello \"$DIR/data\"",
  "test_timeout": 600
}
